/* In a dialog, the hint is spaced like one inside a label, and any refusal comes below it. */
:global(dialog) .in-stock { display: grid; gap: 0.35rem }
:global(dialog) .in-stock > :global(div) { display: contents }
:global(dialog) .in-stock :global(.field-error) { order: 1; margin-top: 0 }
