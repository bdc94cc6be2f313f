/* The styles of the trick that dragging.stet explains. */

/* The aimed list's box reaches past any window. Its trucks don't move, .truck-row keeps the box that
   the list had, and the panel keeps the page from growing. */
.aimed { box-sizing: content-box; margin: -1000000px; padding: 1000000px }
.truck-row { display: grid; grid-template-columns: minmax(0, 1fr) }
:global(.panel):has(.aimed) { overflow: clip }

/* A truck that's astray has its gap drawn just where it was lifted from, and nowhere else. */
.astray.aimed > :global(.sortable-gap) { order: 1 }
.astray.aimed > :global(.lifted ~ .sortable-row) { order: 2 }
.astray:not(.aimed) > :global(.sortable-gap) { visibility: hidden }
