.own {
  display: grid;
  gap: 0.5rem;
  margin-top: auto;
  padding-top: 0.7rem;
  border-top: 1px dashed var(--border);
}
.own:empty { display: none }
.own p { margin: 0; font-size: 0.925rem }
.own form { display: grid; gap: 0.4rem }
.own > button, .own .link { justify-self: start }
.controls { display: flex; flex-wrap: wrap; gap: 0.5rem }
.controls input { flex: 1 1 5rem; width: 5rem }
.controls :global(.field-error) { order: 1; flex-basis: 100% }
.preview { order: -1; color: var(--tone); font-weight: 600 }
.mine {
  display: flex;
  align-items: center;
  justify-content: space-between;
  gap: 0.5rem;
  padding: 0.4rem 0.4rem 0.4rem 0.75rem;
  border-radius: var(--radius);
  background: color-mix(in srgb, var(--primary) 10%, var(--card));
}
