.summary { display: flex; flex-wrap: wrap; gap: 0.75rem 2.5rem; margin: 0 }
dt, small { color: #b4c6df; font-size: 0.85rem; font-weight: 400 }
dd { margin: 0; font-size: 2.1rem; font-weight: 700; line-height: 1.1; font-variant-numeric: tabular-nums; overflow-wrap: anywhere }
.is-short { color: #ffbd59 }

@media (width < 44rem) {
  .summary { display: grid; grid-template-columns: 1fr 1fr; gap: 0.75rem }
  dd { font-size: 1.5rem }
}
