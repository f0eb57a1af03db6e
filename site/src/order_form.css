.fields { display: grid; gap: 1.5rem; min-width: 0 }
legend, .fields :global(label) { font-weight: 600 }
legend small { margin-inline-start: .35rem; font-weight: 400 }
.choices { display: grid; grid-template-columns: repeat(auto-fill, minmax(9.5rem, 1fr)); gap: .5rem }
.sizes { display: grid; grid-template-columns: repeat(10, 1fr); gap: .35rem }
.choice {
  --jersey-size: 2.6rem;
  position: relative; display: flex; align-items: center; gap: .4rem; min-height: 2.5rem; padding: .45rem;
  border: 1px solid var(--border); border-radius: var(--radius); background: var(--card); font-weight: 600; cursor: pointer;
}
fieldset > :global(:not(.choice)) { grid-column: 1 / -1 }
.sizes .choice { justify-content: center }
.choice span { display: grid; line-height: 1.25; overflow-wrap: anywhere }
.choice input { position: absolute; inset: 0; width: 100%; height: 100%; margin: 0; opacity: 0; cursor: pointer }
.choice:hover { border-color: var(--primary) }
.choice:has(:checked) { border-color: var(--primary); box-shadow: 0 0 0 1px var(--primary); background: color-mix(in srgb, var(--primary) 8%, var(--card)) }
.choice:has(:focus-visible) { outline: 2px solid var(--ring); outline-offset: 2px }
.fields :global(.printed-name) { max-width: 20rem; font-weight: 400; text-transform: uppercase }
.numbers { display: grid; gap: .75rem }
.preview { position: sticky; top: 4.5rem; align-self: start }
.preview [role=status]:empty { display: none }
.buttons { display: grid; gap: .5rem }
.buttons :global(button) { width: 100%; min-height: 2.6rem }
.forecast { text-align: center }

@media (max-width: 50rem) {
  .sizes { grid-template-columns: repeat(5, 1fr) }
  .preview { position: static }
}
