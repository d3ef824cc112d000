.days { display: grid; gap: 0.6rem; padding: 0; list-style: none }
.days strong { display: block; font-size: 1.1rem; overflow-wrap: anywhere }
.days time { color: var(--muted-foreground) }
