.advice {
  display: grid;
  gap: 0.5rem;
  padding: 0.75rem;
  border-radius: var(--radius);
  background: color-mix(in srgb, var(--status) 8%, transparent);
  overflow-wrap: anywhere;
}

h3 { margin: 0; font-size: 1rem }
p { margin: 0; font-size: 0.85rem }
ul { display: grid; gap: 0.375rem; margin: 0; padding: 0; list-style: none }

li {
  display: flex;
  flex-wrap: wrap;
  align-items: center;
  justify-content: space-between;
  gap: 0.375rem 1rem;
  padding: 0.5rem 0.75rem;
  border-radius: 8px;
  background: var(--card);
}

button, .badge { max-width: 100%; white-space: normal }
.effect { color: var(--muted-foreground) }
.effect b { color: var(--status); font-weight: 600 }
.effect span { white-space: nowrap }
