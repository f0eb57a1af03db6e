.entry > div { display: grid; min-width: 0; overflow-wrap: anywhere }
.void { color: var(--muted-foreground); text-decoration: line-through }
