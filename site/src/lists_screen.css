.lists { display: grid; grid-template-columns: repeat(auto-fit, minmax(15rem, 1fr)); gap: 1rem; align-items: start }
.lists .card { padding: 1rem }
.lists button.icon { margin-inline-start: auto }
.lists form { flex-wrap: nowrap; align-items: start }
.lists form > div { flex: 1; min-width: 0 }
.colors { display: grid; grid-template-columns: repeat(auto-fill, minmax(6.5rem, 1fr)); text-transform: capitalize }
.remove { margin-inline-end: auto }
