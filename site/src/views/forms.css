h2 { margin: 0; overflow-wrap: anywhere; }
.row-buttons { display: inline-flex; }
