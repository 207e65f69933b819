.road {
  display: grid;
  place-items: center;
  padding: 2.25rem 1rem;
  background:
    repeating-linear-gradient(90deg, var(--road-line) 0 2rem, transparent 2rem 3.5rem) 0 0.75rem / 100% 4px no-repeat,
    linear-gradient(#fff9, #fff9) 0 calc(100% - 0.75rem) / 100% 3px no-repeat,
    var(--road);
}

.car {
  position: relative;
  display: flex;
  flex-direction: row-reverse;
  gap: 0.5rem;
  padding: 0.625rem 4.75rem 0.625rem 2rem;
  border-radius: 1.5rem 3rem 3rem 1.5rem;
  background: #f4f7fb;
  box-shadow: 0 6px 14px #0007;
}

/* The windshield and the rear window. */
.car::before, .car::after { content: ""; position: absolute; background: #9dbfe3 }
.car::before { inset: 0.625rem 2.75rem 0.625rem auto; width: 1.375rem; border-radius: 15% 100% 100% 15% / 5% 50% 50% 5% }
.car::after { inset: 1rem auto 1rem 0.75rem; width: 0.625rem; border-radius: 100% 15% 15% 100% / 50% 5% 5% 50% }

.bench { display: flex; flex-direction: column; justify-content: space-around; gap: 0.25rem; min-height: 5.5rem }
.seat { width: var(--seat, 2.125rem); height: var(--seat, 2.125rem); border-radius: 30%; font-size: 0.75rem }
.car:has(.bench:nth-child(5)) { --seat: 1.5rem; gap: 0.25rem }
.free { border: 2px dashed #b6c2d1 }
.at-wheel { outline: 3px solid var(--road-line) }
