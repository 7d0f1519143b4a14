.situation { width: 44rem }
.stats { grid-template-columns: repeat(3, auto) }

@media print { .screen-only { display: none } }
