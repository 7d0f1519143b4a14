.lots { max-width: 40rem; padding: 0; list-style: none }
.lots > li {
  display: flex; flex-wrap: wrap; align-items: center; gap: .25rem .5rem;
  margin: 0; padding-block: .6rem; border-top: 1px solid var(--border);
}
.lots h2 { flex: 1 1 0; min-width: 0; margin: 0; font-size: 1.1rem }
.lots button { min-height: 2.75rem }
.lots p, .outcomes { flex-basis: 100%; min-width: 0; margin: 0 }
.outcomes { display: grid; gap: .35rem; padding: 0; list-style: none; overflow-wrap: anywhere }
.outcomes li { margin: 0 }
.nowhere { padding: .1rem .5rem; border: 1px solid var(--edge); border-radius: .4rem; background: var(--fill); color: var(--ink) }

/* It's quiet, so that the lot doesn't look full. Its button is clear of where Reopen was. */
.last-mark { display: flex; flex-basis: 100%; align-items: start; gap: .5rem; min-width: 0; margin-top: .25rem }
.last-mark > div { flex: 1 1 0; min-width: 0; color: var(--muted-foreground); font-size: .9rem }
.last-mark :global(strong) { font-weight: 500; color: inherit }
