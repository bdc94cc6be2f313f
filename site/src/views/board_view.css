.board { display: grid; grid-template-columns: minmax(0, 1fr) 15.875rem; align-items: start; gap: 1rem }
.stack { --gap: 0.75rem }
.add { background: var(--card); box-shadow: 0 0 0 1px var(--border) }
.planning { align-items: start }
.hint { flex: 1 1 12rem; margin: 0; font-size: 0.875rem }
.hint :global(svg) { display: inline; vertical-align: -0.15em }

@media (width < 62rem) {
  .board { grid-template-columns: minmax(0, 1fr) }
}

/* The yard stays in reach of whichever route is in view. */
@media screen and (width >= 62rem) {
  aside { position: sticky; top: 0.75rem; max-height: calc(100dvh - 1.5rem); overflow-y: auto }
}
