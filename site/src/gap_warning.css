.gaps { display: grid; gap: 0.25rem; padding: 0.875rem 1rem; border-radius: var(--radius); background: var(--destructive-soft) }
.gaps > p { margin: 0; padding-inline-start: 1.5rem }
