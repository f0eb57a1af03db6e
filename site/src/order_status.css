.badge { align-self: start; justify-self: start }
.wishes { margin: 0; padding: 0; border: 1px solid var(--border); border-radius: var(--radius); background: var(--card); list-style: none }
.wishes li { margin: 0; padding: .6rem .9rem }
.wishes li + li { border-top: 1px solid var(--border) }
.facts { display: flex; flex-wrap: wrap; gap: .75rem 2rem; margin: 0 }
.facts div { display: block }
dt { color: var(--muted-foreground); font-size: .8rem; font-weight: 400 }
dd { margin: 0; font-weight: 600 }
