h3 { margin: 1.25rem 0 0.5rem; font-size: 1rem }
.paired { margin: 0 0 0.25rem }
.changes { margin: 0; padding-inline-start: 1.75rem; list-style: decimal }
.changes li { margin: 0 }

/* The whole line is the tick box's target, and is tall enough for a thumb. */
.changes label {
  display: flex;
  align-items: baseline;
  gap: 0.625rem;
  min-height: 44px;
  padding-block: 0.625rem;
  font: inherit;
  cursor: pointer;
}
.changes input { flex: none; width: 1.25rem; height: 1.25rem; margin: 0; align-self: start }
.left-out span { color: var(--muted-foreground); text-decoration: line-through }
.handover { display: block; color: var(--muted-foreground) }

.warnings { flex: 1 0 100%; max-height: 30dvh; overflow-y: auto }
.warnings p { margin: 0 0 0.5rem }
.uncovering { font-weight: 600 }

.name, .outlook { white-space: normal }
.name b { margin-inline-end: 0.25rem; font-weight: 600 }
.outlook b { display: block; color: var(--status); font-weight: 600 }
.outlook span { display: inline-block; font-size: 0.85rem }

.outlooks { margin-top: 0 }
.outlooks :global(tr) { padding-inline: 0.5rem }
.outlooks :global(tr):has(.worse) { --row-background: color-mix(in srgb, var(--caution) 12%, var(--card)) }
.outlooks :global(tr):has(.worse.danger) { --row-background: color-mix(in srgb, var(--bad) 12%, var(--card)) }
