.sliders {
  display: grid;
  flex: 0 1 30rem;
  grid-template-columns: repeat(3, minmax(0, 1fr));
  gap: 1.25rem;
  padding: 0.5rem 1rem;
  border-radius: var(--radius);
  background: #ffffff12;
}

label { gap: 0; align-content: space-between; font-size: 0.9rem; line-height: 1.35 }
span { color: #b4c6df; font-size: 0.8rem; font-weight: 400 }
b { font-variant-numeric: tabular-nums }
input { width: 100% }

@media (width < 62rem) {
  .sliders { flex-grow: 1; gap: 0.75rem; padding-inline: 0.75rem }
  label { font-size: 0.8rem }
}
