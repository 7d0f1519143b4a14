form { overflow-wrap: anywhere }
.own { padding-inline-start: 1rem; border-inline-start: 2px solid var(--border) }
