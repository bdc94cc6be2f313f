section { --gap: 0.625rem }
ul { margin: 0; padding: 0; list-style: none }
li { display: flex; align-items: center; gap: 0.375rem; overflow-wrap: anywhere }
.name { flex: auto }
.seat { font-size: 0.8rem }
