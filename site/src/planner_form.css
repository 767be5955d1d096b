.send { display: grid; gap: 0.75rem; align-items: end }

@media (min-width: 40rem) {
  .send { grid-template-columns: minmax(0, 1fr) auto }
}
