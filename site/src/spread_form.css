dialog.spread { width: 38rem }

/* Its two buttons share the last line. */
.spread-parts { display: flex; flex-wrap: wrap; gap: 1rem .5rem }
.spread-parts > :not(button) { flex-basis: 100%; min-width: 0; margin: 0 }
