.teams { display: grid; gap: 1rem; grid-template-columns: repeat(auto-fill, minmax(min(20rem, 100%), 1fr)) }
.team { --gap: 0.75rem; align-content: start }
.team > .row:first-child { gap: 0; flex-wrap: nowrap }
.team h2 { overflow-wrap: anywhere }
.slack { margin: 0 }
.members { display: grid; gap: 0.5rem; margin: 0; padding: 0.75rem 0 0; border-top: 1px solid var(--border) }
.members li { display: flex; gap: 0.625rem; align-items: center; margin: 0 }
.name { overflow-wrap: anywhere }
