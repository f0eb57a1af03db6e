.board { display: grid; grid-template-columns: repeat(10, minmax(0, 1fr)); gap: 3px }
.tile {
  position: relative; display: grid; place-items: center; min-width: 0; height: 2.4rem; padding: 0;
  border: 1px solid var(--border); border-radius: 6px; background: var(--card);
  font: 700 1.15rem var(--font-jersey); text-align: center;
}
button.tile:enabled:hover { border-color: var(--primary) }
.own { border-color: #c79400; background: #ffe38a; color: #3d2d00 }
.shared { border: 1px dashed var(--muted-foreground) }
.taken { background: repeating-linear-gradient(135deg, var(--border) 0 3px, var(--muted) 3px 6px); color: var(--muted-foreground) }
.printed { border-color: transparent; background: light-dark(#4a423d, #000); color: light-dark(#d5cdc7, #8d857f); opacity: 1 }
.tile[aria-pressed=true] { border: 1px solid var(--primary); background: var(--primary); color: var(--primary-foreground) }
.tile[data-rank]::after {
  content: attr(data-rank); position: absolute; z-index: 1; inset: -5px -4px auto auto; width: 1rem; border-radius: 50%;
  background: var(--foreground); color: var(--background); font: 700 .65rem / 1rem var(--font-sans);
}
.key { display: flex; flex-wrap: wrap; gap: .25rem 1rem; margin: 0; padding: 0; font-size: .8rem; list-style: none }
.key li { display: flex; align-items: center; gap: .35rem; margin: 0 }
.key .tile { width: .9rem; height: .9rem; border-radius: 3px }
