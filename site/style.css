@import "stet/look";

/* The build works out the page's colors from this one. `stet doc PAGE-PARTS.look` has the other settings, and the classes. */
@palette { color: #1d5fa8 }

:root {
  --font-size: 15px;
  --road: #333c4a;
  --road-sign: #17508f;
  --road-line: #ffd34e;
  --turn: light-dark(#4d3800, #ffe9a3);
  --ahead: light-dark(#17663a, #7fd9a1);
  --behind: light-dark(#a63a12, #ffab8a);
}

.sign-in { width: 100%; max-width: 24rem; margin-inline: auto }
.welcome {
  padding: 1.5rem 1.25rem 3rem;
  border-radius: var(--radius);
  background:
    repeating-linear-gradient(90deg, var(--road-line) 0 1.5rem, transparent 1.5rem 2.5rem) 0 calc(100% - 0.8rem) / 100% 3px no-repeat,
    linear-gradient(to top, var(--road) 1.75rem, var(--road-sign) 0);
}
.welcome > * { color: #fff }
.signed-out { visibility: hidden }
.sign-in-again { width: 26rem; border: 0; background: none; box-shadow: none }
.sign-in-again[open] { display: grid; gap: 1rem }
.sign-in-again > .row { order: -1 }
.sign-in-again::backdrop { background: var(--background) }

.inline-form { display: flex; flex-flow: row wrap; align-items: end; gap: 1rem }
.inline-form > div { flex: 1 1 12rem }
.inline-form > button { align-self: end }
.inline-form > :is(p, .form-error) { flex-basis: 100% }
.tight { --gap: 0.375rem }

.alert, form.card { max-width: none }
.card.stack > .alert { margin-block: 0 }
.card.stack > h3 + .list { margin-top: -0.75rem }
form > p { margin-block: 0 }

/* A name can be 100 letters with no space. It wraps, except in the top bar, which has one line. */
h1, h2, p, small, .form-error { overflow-wrap: anywhere }
tbody :is(.name-cell, .wrap) { white-space: normal; overflow-wrap: anywhere }
.own-name { max-width: 18vw; overflow: hidden; text-overflow: ellipsis }

/* Otherwise a crowded table would break short names too. */
@media (min-width: 40rem) {
  .name-cell { min-width: 10rem }
}

/* The balances' figures have to fit, so their bars get the room that's left, and go if that's too little. */
@media (40rem <= width < 64rem) {
  .standings :is(th, td):not(:first-child) { padding-inline-start: 0.75rem }
}

@media (width < 49rem) {
  .standings .bar-cell { display: none }
}

.list > li { align-items: center; overflow-wrap: anywhere }
.list > li small { white-space: normal }

.who { display: flex; align-items: center; gap: 0.75rem; padding-block: 0.25rem }
.who small { display: block; color: var(--muted-foreground); font-weight: 400 }

/* The likely drivers are as large and as strong as the suggested ones above them. */
.likely { margin: 0; padding: 0.5rem 0.625rem; border: 1px dashed var(--turn); border-radius: var(--radius); color: var(--turn); font-weight: 600 }
