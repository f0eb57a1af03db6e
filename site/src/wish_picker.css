.ranking { display: grid; gap: .35rem; outline: none }
.wish { display: flex; flex: 1; align-items: center; gap: .6rem; min-width: 0 }
.wish small { width: 1.5rem }
.wish b { min-width: 2rem; font: 800 1.5rem / 1 var(--font-jersey); text-align: center }
.wish span { flex: 1; color: var(--muted-foreground) }
.granted span { color: var(--success); font-weight: 600 }
.blank-wish { max-width: none; margin: 0; padding: .75rem 1rem; border: 1px dashed var(--input); border-radius: var(--radius) }
