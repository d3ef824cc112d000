.board { display: grid; gap: 1.25rem }
.board-heading {
  display: flex;
  flex-wrap: wrap;
  align-items: center;
  justify-content: space-between;
  gap: 0.5rem 2rem;
}
.board-heading h2 { margin: 0 }
.posters {
  display: grid;
  grid-template-columns: repeat(auto-fill, minmax(min(19rem, 100%), 1fr));
  gap: 1.5rem 1.1rem;
  padding: 0;
  list-style: none;
}
