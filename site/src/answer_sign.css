.sign {
  display: grid; place-content: center; justify-items: center; gap: .25rem; min-height: 11rem; padding: 1.75rem;
  border-radius: 1rem; background: var(--fill); color: var(--ink); text-align: center;
  outline: 3px solid var(--ink); outline-offset: -10px; print-color-adjust: exact;
}
.sign > * { margin: 0; overflow-wrap: anywhere }
.sign h2 {
  display: flex; align-items: center; gap: .3em; color: inherit;
  font-size: clamp(2.25rem, 6vw, 3.5rem); font-weight: 800; line-height: 1.1;
}
.sign p { font-size: 1.1rem; font-weight: 550 }
.sign .full { margin-bottom: .25rem; padding: .1rem .6rem; border-radius: .4rem; background: var(--ink); color: var(--fill) }

/* Trouble is pale inside hazard tape, so that nobody takes it for the red lot or the gold one. */
.trouble {
  border: 10px solid transparent; outline: none; padding: 1.25rem;
  background:
    linear-gradient(var(--fill), var(--fill)) padding-box,
    repeating-linear-gradient(135deg, var(--edge) 0 14px, var(--fill) 14px 28px) border-box;
}
.trouble h2 { font-size: clamp(2rem, 5vw, 2.75rem) }
.trouble h2 :global(svg) { width: .9em; height: .9em }
summary { color: var(--muted-foreground) }
