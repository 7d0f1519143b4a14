.phrase { display: grid; gap: .35rem; min-width: 0; overflow-wrap: anywhere }
.phrase > p { margin: 0 }
.terms { display: flex; flex-wrap: wrap; align-items: baseline; gap: .35rem }
.term {
  display: inline-flex; align-items: baseline; gap: .35em; padding: .1rem .5rem;
  border: 1px solid var(--border); border-radius: .4rem; background: var(--muted); font-weight: 600;
}
.term :global(svg) { align-self: center }
.term.open { border-style: dashed; background: none; color: var(--muted-foreground); font-weight: 400 }
.note { color: var(--muted-foreground) }
.rule-list { display: grid; gap: .9rem; margin: 0; padding: 0; list-style: none }
.rule-list > li { display: flex; flex-wrap: wrap; align-items: baseline; gap: .35rem .75rem }
.rule-list .phrase { flex: 1 1 14rem }
.rule-number { min-width: 3.5rem }
.sides { display: grid; grid-template-columns: auto minmax(0, 1fr); gap: .6rem .75rem; align-items: baseline; margin: 0 }
.sides dt { color: var(--muted-foreground); font-size: .85rem; font-weight: 400; white-space: nowrap }
.sides > * { margin: 0 }
