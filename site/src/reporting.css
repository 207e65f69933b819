.report { display: flex; flex-wrap: wrap; align-items: center; gap: 0.5rem 0.75rem }
.report > span { flex: 1 1 14rem; overflow-wrap: anywhere }
.report > * { align-self: center; margin-block: 0 }
