.who { display: grid }
.tick-buttons { display: flex; align-items: center; justify-content: end; gap: 0.25rem }
dialog { white-space: normal; text-align: start }
