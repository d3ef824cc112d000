.need {
  display: grid;
  grid-template-columns: minmax(0, 1fr) minmax(0, 1.2fr) 6.5rem auto;
  align-items: center;
  justify-items: stretch;
  gap: 0.6rem 1.5rem;
  margin: 0;
}
.need > :global(.stamp) { justify-self: center }
.what { display: grid; gap: 0.2rem; overflow-wrap: anywhere }
.what > * { margin: 0 }
.what h3 { font-size: 1.15rem }
.rests-on { color: var(--covered); font-size: 0.9rem }
.tools { display: flex }

@media (max-width: 50rem) {
  .need { grid-template-columns: minmax(0, 1fr) auto }
  .what, .need > :global(.gauge) { grid-column: 1 / -1 }
  .need > :global(.stamp) { justify-self: start }
}
