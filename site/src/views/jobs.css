.booking { display: grid; gap: 0.15rem; white-space: normal; }
.booking p { margin: 0; }
.booking .start { white-space: nowrap; }
.booking .row { --gap: 0.1rem 0.9rem; font-size: 0.85rem; }
.booking button { font-size: inherit; }
