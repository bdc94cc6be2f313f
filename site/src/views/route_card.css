.route { display: grid; grid-template-columns: minmax(0, 1fr); gap: 0.75rem; break-inside: avoid; scroll-margin-top: 0.75rem }
.route:not([data-status="on_target"]) { border-color: var(--status); box-shadow: 0 0 0 1px var(--status) }

header { display: flex; flex-wrap: wrap; align-items: center; gap: 0.5rem 0.75rem }
.title { flex: 1 1 10rem; min-width: 0; --gap: 0.125rem 0.625rem }
.buttons { display: flex }
h2 { margin: 0; font-size: 1.15rem; overflow-wrap: anywhere }
.facts { margin: 0; font-size: 0.85rem }

.shield {
  display: grid;
  place-items: center;
  width: 2.4rem;
  height: 2.6rem;
  border-radius: 6px 6px 50% 50%;
  background: #66748a;
  color: white;
  font-weight: 700;
}
.shield[data-priority="critical"] { background: linear-gradient(#c8322f 20%, white 0 24%, #1c4c96 0); padding-top: 0.35rem }
.shield[data-priority="major"] { background: #17694a }

.verdict {
  display: inline-flex;
  align-items: center;
  gap: 0.3rem;
  padding: 0.1rem 0.6rem;
  border-radius: 1rem;
  background: color-mix(in srgb, var(--status) 12%, transparent);
  color: var(--status);
  font-size: 0.8rem;
  font-weight: 600;
}

.figures { display: flex; gap: 1rem; margin: 0 }
.figures div { min-width: 5.25rem }
dt, small { color: var(--muted-foreground); font-size: 0.75rem; font-weight: 400 }
dd { margin: 0; font-size: 1.4rem; font-weight: 700; line-height: 1.15; font-variant-numeric: tabular-nums }
.gap { color: var(--status) }

@media (width < 44rem) {
  .figures { order: 1; width: 100%; justify-content: space-between }
}
