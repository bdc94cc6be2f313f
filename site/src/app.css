.masthead {
  display: grid;
  gap: 0.5rem;
  padding: 0.75rem var(--gutter) 1rem;
  border-bottom: 4px solid var(--plow-orange);
  background: linear-gradient(110deg, var(--night), #1d3c68);
  color: white;
}

.bar { display: flex; flex-wrap: wrap; align-items: center; justify-content: space-between; gap: 0.75rem 1rem }
h1 { display: flex; align-items: center; gap: 0.5rem; margin: 0; font-size: 1.3rem }
h1 :global(svg) { color: var(--plow-orange) }
main { padding: 1rem var(--gutter) 3rem }
.screens { margin-inline: 1.5rem auto; border: 0; box-shadow: none }
.screen { padding: 0 }

@media (width < 34rem) {
  .screens { order: 1; width: 100%; margin: 0 }
}

@media print {
  .masthead { background: none }
  .masthead :global(*) { color: black !important }
}
