.picker { position: relative; display: grid; grid-auto-columns: minmax(0, 1fr); grid-auto-flow: column; gap: 2rem }
.back, .forward { position: absolute; top: 0 }
.back { inset-inline-start: 0 }
.forward { inset-inline-end: 0 }

.month { display: grid; grid-template-columns: repeat(7, minmax(0, 1fr)); gap: 3px; align-content: start; text-align: center }
.month h3 { grid-column: 1 / -1; font-size: 0.9375rem; line-height: 2.25rem }
.month small { color: var(--muted-foreground) }

.day { display: grid; place-items: center; height: 2.25rem; border-radius: 0.5rem; font-variant-numeric: tabular-nums; font-weight: 500 }
.day:disabled { color: var(--muted-foreground); font-weight: 400; opacity: 0.6 }
.day.closed, .day.not-worked { opacity: 1 }
.day:enabled:hover { box-shadow: inset 0 0 0 2px var(--ring) }
.day[aria-current] { text-decoration: underline 2px; text-underline-offset: 0.3em }
.day.away { color: var(--background) }
.needed { background: var(--destructive-soft); color: var(--destructive) }
.day.needed { text-decoration: line-through }
i.needed { box-shadow: inset 0 0 0 1px var(--destructive) }
.day[aria-pressed=true] { background: var(--foreground); color: var(--background) }
.day.needed[aria-pressed=true] { background: var(--destructive-fill); color: var(--destructive-foreground) }

@media (max-width: 40rem) {
  .month + .month { display: none }
}
