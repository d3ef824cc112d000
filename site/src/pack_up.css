.packing { max-width: none; overflow-wrap: anywhere }
.packing p { margin: 0 }
.undo-packing { overflow-wrap: anywhere }
