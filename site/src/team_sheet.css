.team-sheet { min-width: 0; break-inside: avoid }
.heading { display: flex; align-items: center; gap: .5rem }
.heading hgroup { flex: 1; min-width: 0; overflow-wrap: anywhere }
.cutting { margin: 0; padding: 0; list-style: none }
.cutting li { margin: 0 }
