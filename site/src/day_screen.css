.day-tools { --gap: 0.25rem; margin-block: -0.75rem 0.75rem }
.back { display: flex; align-items: center; gap: 0.3rem; margin-inline-end: auto }
