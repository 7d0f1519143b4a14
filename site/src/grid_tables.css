.matrix :global(td) { padding: .25rem }
.matrix :global(td:first-child) { padding-inline: 2px .75rem }
.matrix :global(.label-text) { overflow-wrap: normal }
.matrix :global(tr:hover) { --row-background: var(--background) }

.bay {
  display: grid; align-content: center; justify-content: start; gap: 0;
  width: 100%; min-width: 8rem; min-height: 3.25rem; padding: .35rem .7rem;
  border: 2px solid var(--edge, transparent); border-radius: .5rem;
  background: var(--fill, var(--muted)); color: var(--ink, inherit); text-align: start; print-color-adjust: exact;
}
.bay:hover { border-color: var(--ink, var(--primary)) }
.bay.gap { border-style: dashed }
.bay small { color: var(--ink, var(--muted-foreground)) }
.verdict { display: flex; align-items: center; gap: .4em; font-weight: 600 }
