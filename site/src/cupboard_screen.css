.shelf-buttons { display: flex; align-items: center; justify-content: end; gap: 0.25rem }
.set-aside { display: grid; gap: 0.3rem; justify-items: start; white-space: normal }
.unpacked a, .unpacked small { white-space: normal; overflow-wrap: anywhere }
