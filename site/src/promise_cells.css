.who { display: grid }
.tick-buttons { display: flex; align-items: center; justify-content: end; gap: 0.25rem }
