.draft { display: grid; gap: 1rem 2rem; overflow-wrap: anywhere }
.draft > * { margin: 0 }
.draft > .stack { --gap: .75rem; align-content: start }
.draft h2, .remark { margin: 0 }

@media (width >= 56rem) {
  .draft { grid-template: 1fr auto / minmax(0, 4fr) minmax(0, 3fr) }
  .outcome { grid-area: 1 / 2 / 3 }
}
