.bags {
  display: grid;
  grid-template-columns: repeat(auto-fill, minmax(min(24rem, 100%), 1fr));
  align-items: start;
  gap: 1rem;
  overflow-wrap: anywhere;
}
.bags:empty { display: none }
.bags .row { flex-wrap: nowrap; align-items: baseline }
.bags h3 { font-size: 1.2rem }
.bags .card > p { margin: 0 }
.bags small { white-space: normal }
.badge, .end { flex: none }
