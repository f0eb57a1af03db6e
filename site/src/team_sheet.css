.team-sheet { min-width: 0; break-inside: avoid }
.heading { display: flex; align-items: center; gap: .5rem }
.heading hgroup { flex: 1; min-width: 0; overflow-wrap: anywhere }
.cutting { margin: 0; padding: 0; list-style: none }
.cutting li { margin: 0 }
.named { display: grid; justify-items: start }
.stats { grid-template-columns: 1fr 1fr 2fr }
.team-sheet :global(.sheet-number) { width: 3rem }
.team-sheet :global(.sheet-size) { width: 15% }
.team-sheet :global(.wrap) { width: 40%; min-width: 0 }

@media (max-width: 40rem) {
  .team-sheet :global(:is(td, th)) { padding-inline: .35rem }
}
