.welcome { display: grid; align-content: center; min-height: 100dvh }
.showcase { grid-template-columns: minmax(0, 3fr) minmax(0, 2fr) }
.pitch { order: -1 }
.brand { display: flex; align-items: center; gap: .5rem }
.showcase .court { --jersey-size: 14rem; padding: 1.5rem .5rem }

@media (max-width: 50rem) {
  .showcase { grid-template-columns: minmax(0, 1fr) }
  .showcase .court { --jersey-size: 7rem; padding-block: .75rem }
}
