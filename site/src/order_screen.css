.order { display: grid; grid-template-columns: minmax(0, 1fr) 21rem; gap: 1.5rem 2.5rem; max-width: none }

@media (max-width: 50rem) {
  .order { grid-template-columns: minmax(0, 1fr) }
}
