.day { position: relative }
.day:hover { border-color: var(--primary) }
.day a { color: inherit; text-decoration: none }
.day a::after { content: ""; position: absolute; inset: 0 }
.day strong { display: block; font-size: 1.1rem; overflow-wrap: anywhere }
.day time { color: var(--muted-foreground) }
