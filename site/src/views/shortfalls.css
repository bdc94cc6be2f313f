.shortfalls { display: flex; flex: 1 1 16rem; flex-wrap: wrap; gap: 0.5rem; min-width: 0; margin: 0.125rem 0; padding: 0; list-style: none }

button {
  height: auto;
  padding-block: 0.25rem;
  background: var(--card);
  box-shadow: 0 0 0 1px var(--status);
  text-align: start;
  white-space: normal;
  overflow-wrap: anywhere;
}

b { margin-inline-start: 0.25rem; color: var(--status); font-weight: 600; white-space: nowrap }
