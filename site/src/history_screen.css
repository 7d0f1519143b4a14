.history { padding: 0; list-style: none }
.history li { display: flex; flex-wrap: wrap; gap: .5rem 1rem; margin: 0; padding-block: 1rem; border-top: 1px solid var(--border) }
.history li > div { display: grid; align-content: start; flex: 0 0 13rem }
.history li > .what { flex: 1 1 20rem; gap: .5rem; min-width: 0; overflow-wrap: anywhere }
.history .what > p { margin: 0 }
