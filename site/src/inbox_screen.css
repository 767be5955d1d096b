.inbox { margin: 0; padding: 0 }
.inbox li { display: grid; gap: 0.75rem 1.5rem; align-items: center; margin: 0; padding-block: 1rem }
.inbox li + li { border-top: 1px solid var(--border) }
.inbox strong { overflow-wrap: anywhere }
.findings { display: grid; gap: 0.125rem }
.findings q { padding-inline-start: 1.5rem; overflow-wrap: anywhere }

@media (min-width: 56rem) {
  .inbox li { grid-template-columns: 18rem minmax(0, 1fr) auto }
}
