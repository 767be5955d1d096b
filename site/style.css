@import "stet/look";

@palette { color: #0b7285; gray: warm }

:root { --radius: 0.625rem }

.brand svg, .logo { color: var(--primary-text) }
.logo { width: 2.5rem; height: 2.5rem }
.lobby { padding-top: 12vh }
.settings { width: 100%; max-width: 32rem; margin-inline: auto }

.sign-in { width: 100%; max-width: 24rem; margin-inline: auto }
.signed-out { visibility: hidden }
.sign-in-again { width: 26rem; border: 0; background: none; box-shadow: none }
.sign-in-again[open] { display: grid; gap: 1rem }
.sign-in-again > .row { order: -1 }
.sign-in-again::backdrop { background: var(--background) }

/* Two fields side by side. */
.pair { display: grid; grid-template-columns: repeat(2, minmax(0, 1fr)); gap: 0.75rem }

/* An avatar, beside a name that has a line under it. */
.person { display: flex; gap: 0.625rem; align-items: center }
.person strong { font-weight: 550 }
.person small { display: block; color: var(--muted-foreground); font-weight: 400 }
