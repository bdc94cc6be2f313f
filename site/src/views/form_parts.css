.fields { display: grid; grid-template-columns: repeat(2, minmax(0, 1fr)); align-items: start; gap: 0.875rem }
.input span { white-space: nowrap }
.remove { margin-inline-end: auto }
