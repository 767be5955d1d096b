.heading { --gap: 1rem; flex-wrap: nowrap }
.heading hgroup { flex: 1 }

.history { display: grid; gap: 0.75rem; margin: 0; padding: 0; list-style: none }
.history li { margin: 0 }
.history q { display: block; overflow-wrap: anywhere; white-space: pre-line }

.left { margin-top: 2rem }
.thinnest { display: grid; grid-template-columns: repeat(auto-fit, minmax(min(19rem, 100%), 1fr)); gap: 1rem; margin: 0 }
.thinnest div { display: block; padding-inline-start: 0.875rem; border-inline-start: 3px solid var(--chart-1) }
.thinnest dt { color: var(--foreground); font-weight: 600 }
.thinnest dd { margin: 0 }
.thinnest div:has(.danger) { border-color: var(--destructive) }
