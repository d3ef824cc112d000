.verdict {
  display: flex;
  align-items: center;
  gap: clamp(0.75rem, 3vw, 2rem);
  padding: clamp(0.9rem, 2.5vw, 1.5rem) clamp(0.9rem, 3vw, 2rem);
  border-radius: 1.5rem 1.1rem 1.7rem 1.2rem;
  background: color-mix(in srgb, var(--tone) 11%, var(--card));
}
.verdict > div { display: grid; gap: 0.3rem; min-width: 0; overflow-wrap: anywhere }
.verdict :global(h1) { margin: 0; font-size: clamp(1.3rem, 4vw, 2.1rem) }
.answer { margin: 0; color: var(--tone); font-size: clamp(1.1rem, 3vw, 1.4rem); font-weight: 700 }

.counts { display: flex; flex-wrap: wrap; gap: 0.4rem }
.count {
  padding: 0.1rem 0.65rem;
  border: 1px solid;
  border-radius: 1rem;
  background: var(--card);
  color: var(--tone);
  font-size: 0.85rem;
  font-weight: 600;
}
