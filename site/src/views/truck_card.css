.trucks {
  display: grid;
  grid-template-columns: repeat(auto-fill, min(13.75rem, 100%));
  gap: 0.5rem;
  min-height: 3.5rem;
}
.trucks > :global(li) { padding: 0.25rem 0.25rem 0.25rem 0.125rem; gap: 0.125rem; border-inline-start: 4px solid var(--border) }
.trucks > :global(li:has([data-duty="plowing"])) { border-inline-start-color: var(--plow-orange) }
.trucks > :global(li:has([data-duty="broken"])) {
  border-inline-start-color: var(--bad);
  background: repeating-linear-gradient(135deg, #d9303014 0 8px, transparent 0 16px), var(--card);
}

.trucks:not(:has(:global(li)))::before {
  content: "Drag a truck here";
  display: grid;
  grid-column: 1 / -1;
  place-items: center;
  border: 1px dashed var(--input);
  border-radius: var(--radius);
  color: var(--muted-foreground);
  font-size: 0.85rem;
}

.truck { display: flex; flex: 1; align-items: center; min-width: 0 }
.about { display: grid; flex: 1; min-width: 0; line-height: 1.3 }
.crew { overflow-wrap: anywhere }
.buttons { display: grid }
small { font-size: 0.78rem }
em { color: var(--caution); font-style: normal }
[data-duty="broken"] .duty { color: var(--bad); font-weight: 700 }
:is([data-duty="no_driver"], [data-duty="waiting"], [data-duty="standing_by"]) .duty { color: var(--caution); font-weight: 600 }

@media (width < 34rem) {
  .trucks { grid-template-columns: minmax(0, 1fr) }
}
