/* Its size doesn't follow its words, or a slider would move while it's being dragged. */
.summary {
  display: grid;
  flex: 1 1 36rem;
  grid-template-columns: repeat(3, 8.5rem) minmax(0, 1fr);
  gap: 0.75rem 0.25rem;
  min-width: 0;
  margin: 0;
}

dt, small { color: #b4c6df; font-size: 0.85rem; font-weight: 400 }

dd {
  margin: 0;
  overflow: hidden;
  font-size: 2.1rem;
  font-weight: 700;
  font-variant-numeric: tabular-nums;
  line-height: 1.1;
  text-overflow: ellipsis;
  white-space: nowrap;
}

.is-short { color: #ffbd59 }

@media (width < 44rem) {
  .summary { grid-template-columns: 8.5rem minmax(0, 1fr) }
  dd { font-size: 1.5rem }
}
