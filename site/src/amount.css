.amount { font-variant-numeric: tabular-nums; font-weight: 600; white-space: nowrap }
.ahead { color: var(--ahead) }
.behind { color: var(--behind) }
