/* Paper can't scroll, so the words wrap until every column fits. */
@media print {
  section :global(:is(th, td, th *)) { white-space: normal; overflow-wrap: anywhere }
  section :global(table) { width: 100%; table-layout: fixed; font-size: 0.8rem }
  section :global(thead th) { width: 10% }
  section :global(thead th:is(:nth-child(2), :nth-child(3), :nth-child(4))) { width: 16.5% }
}
