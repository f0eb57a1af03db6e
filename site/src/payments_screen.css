/* The table would draw these as plain text. */
.row-link { color: var(--primary-text); text-decoration: underline }

/* At this width the table makes each row a card, with a line for each cell. A player's has their
   name and team on one line, and their figures on the next. Either wraps if it's too long. */
@media screen and (width <= 48rem) {
  .players :global(tbody tr) { display: flex; flex-wrap: wrap; align-items: baseline; gap: .1rem .5rem }
  .players :global(tbody tr)::after { content: ""; flex-basis: 100%; order: 1 }
  .players :global(tbody :is(th, td)) { flex: 1 1 0; width: auto; margin: 0; padding: 0 }
  .players :global(tbody .card-top) { flex: none; max-width: 40%; text-align: end; color: var(--muted-foreground) }
  .players :global(tbody .figure) { display: flex; align-items: baseline; gap: .25rem; min-width: max-content; order: 2 }
  .players :global(tbody .figure)::before { width: auto; margin: 0 }
}
