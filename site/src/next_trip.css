.next-trip {
  display: grid;
  grid-template-columns: repeat(auto-fit, minmax(min(100%, 24rem), 1fr));
  min-height: 13rem;
  overflow: hidden;
  border-radius: calc(var(--radius) * 2);
  background: var(--road-sign);
  color: #fff;
}

.sign { display: grid; align-content: center; justify-items: start; gap: 0.375rem; padding: 1.5rem 1.75rem }
.sign > * { margin: 0 }
.when { color: var(--road-line); font-size: 0.8125rem; font-weight: 600; letter-spacing: 0.06em; text-transform: uppercase }
h2 { color: inherit; font-size: clamp(1.5rem, 3vw, 2rem); line-height: 1.15 }
.sign > .button { margin-top: 0.75rem; background: var(--road-line); color: #2b2100; font-weight: 600 }
