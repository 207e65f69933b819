.amount { font-variant-numeric: tabular-nums; font-weight: 600 }
.ahead { color: var(--ahead) }
.behind { color: var(--behind) }
