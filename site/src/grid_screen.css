.situation { width: 44rem }
.full-line { overflow-wrap: anywhere }
.stats { grid-template-columns: repeat(3, auto) }

/* The picked tab may be off the screen, so this stays under the header for as long as its answers show. */
.event-name {
  position: sticky; top: 3.25rem; z-index: 3; margin: 0; padding-block: .4rem;
  background: var(--background); overflow-wrap: anywhere;
}
@media (width >= 48rem) { :global(.shell:has(.no-signal)) .event-name { top: 5.35rem } } /* The header has two rows. */

/* On paper it's one event's answers, for a booth that has no signal. */
@media print {
  .screen-only, .events :global([aria-selected=false]), .events .badge { display: none }
  .events :global([aria-selected=true]) { font-size: 1.5rem; font-weight: 700 }
}
