.day {
  position: relative;
  display: flex;
  flex-wrap: wrap;
  align-items: center;
  justify-content: space-between;
  gap: 0.5rem 1rem;
  margin: 0;
}
.day:hover { border-color: var(--primary) }
.day a { color: inherit; text-decoration: none }
.day a::after { content: ""; position: absolute; inset: 0 }
.day strong { display: block; font-size: 1.1rem; overflow-wrap: anywhere }
.day time { color: var(--muted-foreground) }
