.working { width: min(42rem, 100% - 1rem); max-width: none }
header { display: flex; align-items: center; justify-content: space-between }
h2 { margin: 0; overflow-wrap: anywhere }
dl, dd { margin: 0 }

.step {
  display: grid;
  grid-template-columns: 7.5rem 1fr 4.5rem;
  align-items: baseline;
  gap: 0 0.75rem;
  padding-block: 0.45rem;
  border-bottom: 1px solid var(--border);
}

dt, .answer { color: var(--foreground); font-weight: 600 }
.answer { text-align: end }
.how { font-size: 0.85rem }

@media (width < 34rem) {
  .step { grid-template-columns: 1fr auto }
  .how { grid-area: 2 / 1 / 3 / 3 }
}
