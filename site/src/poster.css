.poster { position: relative; display: flex; flex-direction: column; gap: 0.7rem; margin: 0 }
.poster h3 { margin: 0; font-size: 1.3rem; overflow-wrap: anywhere }
.poster p { margin: 0; overflow-wrap: anywhere }
.top { display: flex; align-items: center; justify-content: space-between; gap: 0.5rem }

/* The blob of clay that sticks the poster to the board. */
.poster::before {
  content: "";
  position: absolute;
  top: -0.5rem;
  left: calc(50% - 0.6rem);
  width: 1.2rem;
  height: 1rem;
  border-radius: 55% 45% 50% 60%;
  background: var(--tone);
  box-shadow: inset -2px -2px 0 #0003;
}
