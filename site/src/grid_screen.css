.situation { width: 44rem }
.full-line { overflow-wrap: anywhere }
.stats { grid-template-columns: repeat(3, auto) }

/* On paper it's one event's answers, for a booth that has no signal. */
@media print {
  .screen-only, .events :global([aria-selected=false]), .events .badge { display: none }
  .events :global([aria-selected=true]) { font-size: 1.5rem; font-weight: 700 }
}
