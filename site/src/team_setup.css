.swatches { display: flex; flex-flow: row wrap; gap: .5rem }
.swatches input { appearance: none; width: 1.9rem; height: 1.9rem; margin: 0; border: 1px solid var(--input); border-radius: 50%; cursor: pointer }
.swatches input:checked { box-shadow: 0 0 0 2px var(--background), 0 0 0 4px var(--foreground) }
