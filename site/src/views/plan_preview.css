h3 { margin: 1.25rem 0 0.5rem; font-size: 1rem }
.uncovering { margin: 0.75rem 0 0; font-weight: 600 }
.changes { display: grid; gap: 0.5rem; margin: 0; padding-inline-start: 1.75rem; list-style: decimal }
.handover { display: block; color: var(--muted-foreground) }

.name, .outlook { white-space: normal }
.name b { margin-inline-end: 0.25rem; font-weight: 600 }
.outlook b { display: block; color: var(--status); font-weight: 600 }
.outlook span { display: inline-block; font-size: 0.85rem }

.outlooks { margin-top: 0 }
.outlooks :global(tr) { padding-inline: 0.5rem }
.outlooks :global(tr):has(.worse) { --row-background: color-mix(in srgb, var(--caution) 12%, var(--card)) }
.outlooks :global(tr):has(.worse.danger) { --row-background: color-mix(in srgb, var(--bad) 12%, var(--card)) }
