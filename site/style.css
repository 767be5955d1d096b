@import "stet/look";

@palette { color: #0b7285; gray: warm }

:root { --radius: 0.625rem }

.logo { width: 2.5rem; height: 2.5rem; color: var(--primary-text) }
[role=tabpanel] { padding-top: 1rem }
.lobby { padding-top: 12vh }
.settings { width: 100%; max-width: 32rem; margin-inline: auto }

.brand { white-space: nowrap }
.own-name { max-width: 12rem; overflow: hidden; text-overflow: ellipsis }

@media (max-width: 62rem) {
  .own-name { display: none }
}

/* A manager's six links fit a tablet's bar only without their icons. */
@media (48rem < width <= 62rem) {
  .shell > header nav svg { display: none }
}

.sign-in { width: 100%; max-width: 24rem; margin-inline: auto }
.signed-out { visibility: hidden }
.sign-in-again { width: 26rem; border: 0; background: none; box-shadow: none }
.sign-in-again[open] { display: grid; gap: 1rem }
.sign-in-again > .row { order: -1 }
.sign-in-again::backdrop { background: var(--background) }

/* Two fields side by side. */
.pair { display: grid; grid-template-columns: repeat(2, minmax(0, 1fr)); gap: 0.75rem }

/* An avatar, beside a name that has a line under it. */
.person { display: flex; gap: 0.625rem; align-items: center }
.person strong { font-weight: 550 }
.person small { display: block; color: var(--muted-foreground); font-weight: 400 }

/* An address has a line of its own, so that no name can pass for one or push it out of sight. */
.email { display: block; color: var(--muted-foreground); font-size: 0.8125rem; font-weight: 400; overflow-wrap: anywhere }

/* Leave has the same paint in every bar, calendar, chart and legend. */
.away { background: var(--chart-1) }
.waiting {
  --stripe: color-mix(in srgb, var(--warning-mark) 32%, var(--warning-soft));
  background: repeating-linear-gradient(135deg, var(--stripe) 0 3px, var(--warning-soft) 3px 6px);
}

/* Days that aren't working days are gray, so that they don't pass for leave. */
.closed { background: color-mix(in srgb, var(--muted-foreground) 26%, var(--card)); print-color-adjust: exact }
.not-worked { background: radial-gradient(color-mix(in srgb, var(--muted-foreground) 38%, transparent) 0.75px, transparent 1.25px) 0 0 / 5px 5px; print-color-adjust: exact }

.legend { display: flex; flex-wrap: wrap; gap: 0.25rem 1rem; margin: 0; padding: 0; color: var(--muted-foreground); font-size: 0.8125rem }
.legend li { display: flex; gap: 0.375rem; align-items: center; margin: 0; overflow-wrap: anywhere }
.legend i { flex: none; width: 0.75rem; height: 0.75rem; border-radius: 0.25rem }

/* One thing that a check found, after its icon. */
.finding { display: flex; gap: 0.5rem; max-width: none; margin: 0 }
.finding svg { flex: none; margin-top: 0.15em }

.date-tile {
  display: grid;
  flex: none;
  width: 2.75rem;
  overflow: hidden;
  border: 1px solid var(--border);
  border-radius: 0.5rem;
  background: var(--card);
  font-size: 1.0625rem;
  font-weight: 600;
  line-height: 1.6;
  text-align: center;
}
.date-tile small { background: var(--selected); color: var(--primary-text); font-size: 0.6875rem; line-height: 1.5; text-transform: uppercase }
