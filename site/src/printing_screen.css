.desk { display: grid; grid-template-columns: minmax(0, 1fr) 19rem; gap: 2rem 2.5rem; align-items: start }
aside { --gap: 2rem }
aside section { display: grid; gap: .25rem }
aside section > * { margin: 0 }
:is(.held, .unpaid) h2 { color: var(--destructive) }

@media (max-width: 60rem) {
  .desk { grid-template-columns: minmax(0, 1fr) }
}
