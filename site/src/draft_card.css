.draft { display: grid; gap: 1rem 2rem; overflow-wrap: anywhere }
.draft > * { margin: 0 }
.draft > .stack { --gap: .75rem; align-content: start }
.draft h2, .draft h3, .remark { margin: 0 }
.outcome { padding: .9rem 1rem; border-radius: var(--radius); background: var(--muted) }
.outcome h3 { margin-bottom: .25rem; color: var(--muted-foreground); font-size: .75rem; letter-spacing: .06em; text-transform: uppercase }

@media (width >= 56rem) {
  .draft { grid-template: 1fr auto / minmax(0, 4fr) minmax(0, 3fr) }
  .outcome { grid-area: 1 / 2 / 3 }
}
