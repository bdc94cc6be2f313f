.masthead {
  display: grid;
  gap: 1rem;
  padding: 0.875rem var(--gutter) 1.25rem;
  border-bottom: 4px solid var(--plow-orange);
  background:
    radial-gradient(circle at 20% 30%, #fff3 1.5px, transparent 2.5px) 0 0 / 131px 83px,
    radial-gradient(circle at 70% 60%, #fff2 1px, transparent 2px) 0 0 / 73px 59px,
    linear-gradient(110deg, var(--night), #1d3c68);
  color: white;
}

.bar { display: flex; flex-wrap: wrap; align-items: center; justify-content: space-between; gap: 0.5rem }
h1 { display: flex; align-items: center; gap: 0.5rem; margin: 0; font-size: 1.3rem }
h1 :global(svg) { color: var(--plow-orange) }
main { padding: 1rem var(--gutter) 3rem }
