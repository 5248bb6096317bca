.booking { display: grid; gap: 0.15rem; white-space: normal; }
.booking p { margin: 0; }
.booking .start { white-space: nowrap; }
.booking .row { --gap: 0.1rem 0.9rem; font-size: 0.85rem; }
.booking button { font-size: inherit; }

/* It keeps the button's place, so that "Cancel the booking" doesn't slide under the pointer. */
.no-put-off::before { content: "Put off a week"; visibility: hidden; }
