.notebook { display: grid; grid-template-columns: minmax(0, 1fr); gap: 0.6rem; padding: 0.8rem 1.1rem 1.1rem }
header { display: flex; align-items: center; gap: 0.25rem }
h2 { margin-right: auto }

@media (max-width: 54rem) {
  .notebook { padding: 0.7rem }
}
