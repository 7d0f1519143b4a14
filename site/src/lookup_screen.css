.lookup { display: grid; grid-template-columns: 1fr 1fr; gap: 1rem 2.5rem; align-items: start }
.pickers { display: grid; gap: 1.5rem }
.picker, .event-picker { display: grid; gap: .5rem }
.event-picker :global(.today:empty) { display: none }
.picker h2 {
  display: flex; align-items: center; gap: .4rem; margin: 0; color: var(--muted-foreground);
  font-size: .8rem; letter-spacing: .06em; text-transform: uppercase;
}
.options { display: grid; grid-template-columns: repeat(auto-fill, minmax(9rem, 1fr)); gap: .5rem }

/* These are pressed in a hurry, and often in gloves. */
.options button, .next { height: auto; min-height: 3.25rem; font-size: 1.05rem; font-weight: 600; white-space: normal }
.options button[aria-pressed=true] { border-color: transparent; background: var(--foreground); color: var(--background) }
.options button[aria-pressed=true] :global(.swatch) { box-shadow: 0 0 0 1px var(--background) }
.unfold { display: none }
.next { width: 100% }

.answer { position: sticky; top: 5rem; outline: none }
.unanswered {
  display: grid; place-content: center; justify-items: center; gap: .5rem; min-height: 11rem; padding: 1rem;
  border: 2px dashed var(--border); border-radius: 1rem; color: var(--muted-foreground); text-align: center;
}
.unanswered :global(svg) { width: 2rem; height: 2rem }

@media (width < 48rem) {
  .lookup { grid-template-columns: minmax(0, 1fr) }
  .pickers { gap: .5rem }
  .picker:not(.folded) { margin-block: .5rem }
  .folded { grid-template-columns: 6rem 1fr }
  .folded .options { grid-template-columns: 1fr }
  .folded button { justify-content: space-between; min-height: 2.75rem }
  .folded button[aria-pressed=false], .unanswered { display: none }
  .folded .unfold { display: block }
  .answer { position: static }
  .next { position: sticky; bottom: 4.5rem }
}
