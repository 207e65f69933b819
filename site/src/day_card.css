.day {
  display: flex;
  flex-direction: column;
  gap: 0.625rem;
  padding: 0.875rem;
  border: 1px solid var(--border);
  border-radius: calc(var(--radius) * 1.5);
  background: var(--card);
  overflow-wrap: anywhere;
}

.day > * { margin-block: 0 }
.day[aria-current] { border-color: var(--primary); box-shadow: 0 0 0 1px var(--primary) }
h3 { display: flex; align-items: baseline; justify-content: space-between; gap: 0.5rem }
h3 small { color: var(--muted-foreground); font-weight: 400 }
[aria-current] h3 small { color: var(--primary-text); font-weight: 600 }

.verdict {
  display: flex;
  align-items: center;
  gap: 0.5rem;
  padding: 0.5rem 0.625rem;
  border-radius: var(--radius);
  background: var(--muted);
  color: var(--muted-foreground);
}

.turn { background: light-dark(#fdf0c4, #4a3b0c); color: var(--turn); font-weight: 600 }
.done { background: light-dark(#ddf3e4, #14361f); color: var(--ahead) }
.stuck { background: light-dark(#fde6dc, #451d10); color: var(--behind); font-weight: 600 }

.riders { display: flex; flex-direction: column; gap: 0.375rem 0.875rem; padding: 0; list-style: none }
.riders:empty { display: none }
.carload { padding: 0.5rem 0.625rem; border: 1px solid var(--border); border-radius: var(--radius) }
.role { flex: none; font-size: 0.8125rem; font-weight: 600; color: var(--primary-text) }
.riders li { display: flex; align-items: center; gap: 0.5rem; margin: 0 }
.riders :global(.avatar) { width: 1.5rem; height: 1.5rem; font-size: 0.625rem }

.day > .ticks { display: grid; gap: 0.25rem; margin-top: auto }
.with-car { grid-template-rows: 1fr 1fr } /* So the offer doesn't appear under the pointer. */
.ticks label { padding: 0.5rem 0.625rem; border: 1px solid transparent; border-radius: var(--radius); cursor: pointer }
.ticks .offer { color: var(--muted-foreground) }
.ticks .tick { width: auto; border-color: var(--border); font-weight: 500 }
.ticks .tick:has(:checked) { border-color: var(--primary); background: color-mix(in srgb, var(--primary) 10%, transparent) }

@media (max-width: 30rem) {
  .riders { flex-flow: row wrap }
  .day > .ticks { display: flex }
  .ticks label { flex: 1 }
}
