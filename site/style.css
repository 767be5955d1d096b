@import "stet/look";

@palette { color: #0b7285; gray: warm }

:root { --radius: 0.625rem }

.brand svg, .logo { color: var(--primary-text) }
.logo { width: 2.5rem; height: 2.5rem }
.lobby { padding-top: 12vh }
.settings { width: 100%; max-width: 32rem; margin-inline: auto }

.sign-in { width: 100%; max-width: 24rem; margin-inline: auto }
.signed-out { visibility: hidden }
.sign-in-again { width: 26rem; border: 0; background: none; box-shadow: none }
.sign-in-again[open] { display: grid; gap: 1rem }
.sign-in-again > .row { order: -1 }
.sign-in-again::backdrop { background: var(--background) }
