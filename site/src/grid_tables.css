.matrix :global(td) { padding: .25rem }
.matrix :global(td:first-child) { padding-inline: 2px .75rem }
.matrix :global(.label-text) { overflow-wrap: normal }
.matrix :global(tr:hover) { --row-background: var(--background) }

.bay {
  display: grid; align-content: center; justify-content: start; gap: 0;
  width: 100%; min-width: 8rem; min-height: 3.25rem; padding: .35rem .7rem;
  border: 2px solid var(--edge, transparent); border-radius: .5rem;
  background: var(--fill, var(--muted)); color: var(--ink, inherit); text-align: start; print-color-adjust: exact;
}
.bay:hover { border-color: var(--ink, var(--primary)) }
.bay.gap { border-style: dashed }
.bay small { color: var(--ink, var(--muted-foreground)) }
.verdict { display: flex; align-items: center; gap: .4em; font-weight: 600 }
.vehicle { display: none }

/* Paper can't scroll, so each pass's answers wrap under its name, and each names its vehicle. */
@media print {
  .matrix :global(:is(table, tbody)) { display: block; min-width: 0 }
  .matrix :global(thead) { display: none }
  .matrix :global(tr) { display: grid; grid-template-columns: repeat(auto-fill, minmax(8rem, 1fr)); break-inside: avoid }
  .matrix :global(td) { display: grid; height: auto; border: 0 }
  .matrix :global(td:first-child) { grid-column: 1 / -1; padding-top: .75rem }
  .matrix :global(.label-text), .bay { min-width: 0; white-space: normal; overflow-wrap: anywhere }
  .vehicle { display: block }
}
