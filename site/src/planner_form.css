.send { display: grid; gap: 0.75rem; max-width: none; margin: 0 }
.send button { align-self: end }

@media (min-width: 40rem) {
  .send { grid-template-columns: minmax(0, 1fr) auto }
  .send > :global([role=alert]) { grid-column: 1 / -1 }
}
