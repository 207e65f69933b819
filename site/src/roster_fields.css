.came { display: grid; grid-template-columns: repeat(auto-fill, minmax(9rem, 1fr)); gap: 0.5rem; width: 100% }
.came label { width: auto; padding: 0.625rem 0.75rem; border: 1px solid var(--border); border-radius: var(--radius); overflow-wrap: anywhere }
.came label:has(:checked) { border-color: var(--primary); background: color-mix(in srgb, var(--primary) 10%, transparent) }
