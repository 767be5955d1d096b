.verdict { display: grid; gap: 0.375rem; padding: 0.875rem 1rem; border-radius: var(--radius); background: var(--destructive-soft) }
.verdict.passes { gap: 0.125rem; background: var(--success-soft) }
.charge { margin: 0; padding-inline-start: 1.5rem }
.lead { margin: 0.375rem 0 0; font-weight: 550 }
.suggestions { display: flex; flex-wrap: wrap; gap: 0.5rem }
.suggestions button { display: grid; gap: 0; justify-items: start; height: auto; padding: 0.5rem 0.75rem; background: var(--card) }
.suggestions button:hover { box-shadow: inset 0 0 0 2px var(--ring) }
.suggestions small { color: var(--muted-foreground); font-weight: 400 }
