.board { display: grid; grid-template-columns: minmax(0, 1fr) 17rem; align-items: start; gap: 1rem }
.stack { --gap: 0.75rem }
.hint { margin: 0; font-size: 0.875rem }
.hint :global(svg) { display: inline; vertical-align: -0.15em }

@media (width < 62rem) {
  .board { grid-template-columns: minmax(0, 1fr) }
}
