.scroller { position: relative; isolation: isolate; overflow: auto; border: 1px solid var(--border); border-radius: var(--radius); background: var(--card) }

.wall { --names: 13rem; display: table; width: 100%; min-width: calc(var(--names) + var(--days) * 2rem); border-collapse: separate; border-spacing: 0; table-layout: fixed }
.wall th, .wall td { height: 1.875rem; padding: 0; border: 0; text-align: center; vertical-align: middle }
.wall tbody tr > * { border-top: 1px solid var(--muted) }
.wall .monday { border-inline-start: 1px solid var(--border) }
.wall tr > :first-child {
  position: sticky;
  inset-inline-start: 0;
  width: var(--names);
  padding-inline: 0.875rem 0.25rem;
  overflow: hidden;
  background: var(--card);
  color: var(--foreground);
  font-size: 0.875rem;
  font-weight: 400;
  text-align: start;
  text-overflow: ellipsis;
  white-space: nowrap;
}

.wall thead { position: sticky; top: 0; z-index: 1; background: var(--card) }
.wall thead th { padding-block: 0.375rem }
thead small { display: block; height: 1.125rem; color: var(--muted-foreground); font-size: 0.75rem; font-weight: 400 }
thead .month { color: var(--foreground); font-weight: 650 }
thead span { display: inline-block; width: 1.5rem; border-radius: 50%; color: var(--foreground); line-height: 1.5rem }
thead [aria-current] span { background: var(--primary); color: var(--primary-foreground) }
.wall .closure-names td { height: 1.25rem; overflow: hidden; font-size: 0.75rem; font-weight: 600; text-overflow: ellipsis; white-space: nowrap }

.wall tr.counts > * { height: 2.375rem; border-top: 1px solid var(--border); font-weight: 600; white-space: normal }
.wall tr.counts > :not(.closed) { background: var(--muted) }
.counts small { display: inline-block; margin-inline-start: 0.375rem; color: var(--muted-foreground); font-weight: 400 }
.count { display: inline-block; min-width: 1.625rem; border-radius: 0.375rem; color: var(--muted-foreground); font-size: 0.8125rem; line-height: 1.625rem }
.tight { background: var(--warning-soft); box-shadow: inset 0 0 0 1px var(--warning-mark); color: var(--warning) }
.short { background: var(--destructive-fill); color: var(--destructive-foreground) }

.bar { display: block; height: 1.125rem; print-color-adjust: exact }
.proposed { background: var(--foreground) }
.starts { margin-inline-start: 3px; border-start-start-radius: 1rem; border-end-start-radius: 1rem }
.ends { margin-inline-end: 3px; border-start-end-radius: 1rem; border-end-end-radius: 1rem }

/* A long chart scrolls under its dates. */
@media screen {
  .scroller { max-height: calc(100dvh - 8rem) }
}

@media (max-width: 40rem) {
  .wall { --names: 8rem }
  .counts small { display: block; margin: 0 }
}
