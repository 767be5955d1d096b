.home { display: grid; grid-template-columns: minmax(0, 1fr); gap: 1.5rem; align-items: start }

@media (min-width: 62rem) {
  .home { grid-template-columns: minmax(0, 1fr) 22rem; grid-template-rows: auto 1fr }
  .planner { grid-area: 1 / 1 / 3 }
}

.first-steps { padding: 1rem 1.25rem; border-radius: var(--radius); background: var(--selected) }
.first-steps ol { display: flex; flex-wrap: wrap; gap: 0.25rem 3rem; margin: 0.5rem 0 0; padding-inline-start: 1.25rem; list-style: decimal }

.planner hgroup { margin: 0 }

.balances { display: grid; gap: 1rem }
.year { display: grid; gap: 0.5rem; margin: 0 }
.own-week { display: flex; gap: 0.75rem }
.own-week strong, .own-week a { flex: none }
.year + .year, .own-week { padding-top: 1rem; border-top: 1px solid var(--border) }
.year p { margin: 0; color: var(--muted-foreground) }
.year strong { color: var(--foreground) }
.year:first-child strong { margin-inline-end: 0.25rem; font-size: 2rem; line-height: 1.1; letter-spacing: -0.02em }
.bar { display: flex; height: 0.625rem; overflow: hidden; border-radius: 1rem; background: var(--accent) }

.requests { --gap: 0.5rem }
.requests ul { margin: 0; padding: 0 }
.request {
  position: relative;
  display: grid;
  grid-template-columns: auto minmax(0, 1fr) auto;
  gap: 0.375rem 0.75rem;
  align-items: center;
  margin: 0 -0.5rem;
  padding: 0.5rem;
  border-radius: var(--radius);
}
.request:hover { background: var(--muted) }
.request a { color: inherit; font-weight: 550; text-decoration: none }
.request a::after { content: ""; position: absolute; inset: 0 }
.about { display: block; overflow: hidden; color: var(--muted-foreground); text-overflow: ellipsis; white-space: nowrap }
.problems { grid-column: 2 / -1; font-size: 0.8125rem }
