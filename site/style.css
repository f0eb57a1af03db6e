@import "stet/look";

/* The orange of a basketball, on warm grays. */
@palette { color: #d9530f; gray: warm }

:root {
  --radius: 10px;
  --font-jersey: "Avenir Next Condensed", "Roboto Condensed", "Arial Narrow", "Liberation Sans Narrow", sans-serif-condensed, sans-serif;
}

h1, .brand { font-family: var(--font-jersey); font-weight: 800; text-transform: uppercase; letter-spacing: .02em }
h1 { font-size: 2.1rem; line-height: 1.1; overflow-wrap: anywhere }
.brand { font-size: 1.3rem }
.account-link { display: flex; align-items: center; gap: .5rem; color: inherit; text-decoration: none }
.account-link > span:last-child { max-width: 10rem; overflow: hidden; text-overflow: ellipsis; white-space: nowrap }
.digits { font: 800 1.25rem / 1 var(--font-jersey) }
.sample { --jersey-size: 7rem; margin-inline: auto }
/* A dialog that a table's cell opens would otherwise inherit that cell's layout. */
dialog { text-align: start; white-space: normal }
dialog [role=combobox] { width: 100% }
.short-form { max-width: 28rem }

/* A jersey is shown off against the boards of a court. */
.court {
  --jersey-size: 15rem;
  display: flex; justify-content: center; padding: 1.25rem; border-radius: var(--radius);
  background:
    radial-gradient(circle at 50% 100%, transparent calc(var(--jersey-size) * .55), #fff8 0 calc(var(--jersey-size) * .55 + 3px), transparent 0),
    repeating-linear-gradient(90deg, #0000000a 0 1px, transparent 1px 1.6rem),
    light-dark(#f1d9b2, #54402a);
}
.court .jersey { min-width: 0; flex: 0 1 auto; filter: drop-shadow(0 6px 6px #0003) }
.showcase { display: grid; grid-template-columns: minmax(0, 5fr) minmax(0, 6fr); gap: 1.25rem 3rem; align-items: center }
.showcase .court { --jersey-size: 25rem; padding-block: 2.5rem }
.showcase h1 { font-size: 2.8rem }

@media (max-width: 50rem) {
  .showcase { grid-template-columns: minmax(0, 1fr) }
  .showcase .court { --jersey-size: 11rem; padding-block: 1rem }
  .showcase h1 { font-size: 2rem }
}

/* On a tablet, an organizer's six links leave no room in the top bar for names or icons. */
@media (48rem < width <= 70rem) {
  header:has(nav a:nth-child(6)) :is(.wide-only, .account-link > span:last-child, nav svg) { display: none }
}

@media print {
  .screen-only { display: none }
}

/* Signing in */
.sign-in { width: 100%; max-width: 24rem; margin-inline: auto }
.sign-in button { width: 100% }
.signed-out { visibility: hidden }
.sign-in-again { width: 26rem; border: 0; background: none; box-shadow: none }
.sign-in-again[open] { display: grid; gap: 1rem }
.sign-in-again > .row { order: -1 }
.sign-in-again::backdrop { background: var(--background) }
fieldset[name=code] { display: contents }
