@import "stet/look";

/* Courthouse navy on warm paper. The build works out the page's other colors from this. */
@palette { color: #24406b; gray: warm }

:root {
  --radius: 6px;
  --font-heading: "Iowan Old Style", "Palatino Linotype", Charter, Georgia, "DejaVu Serif", serif;
}

.brand { font-family: var(--font-heading) }
.me { display: inline-flex; align-items: center; gap: 0.5rem; color: inherit; text-decoration: none }
.short-form { max-width: 26rem }
.top-aligned { align-items: start }

/* Signing in */
.doorway { padding-top: 12vh }
.sign-in { width: 100%; max-width: 26rem; margin-inline: auto }
.sign-in h1 { display: flex; align-items: center; gap: 0.6rem; color: var(--primary-text) }
.signed-out { visibility: hidden }
.sign-in-again { width: 26rem; border: 0; background: none; box-shadow: none }
.sign-in-again[open] { display: grid; gap: 1rem }
.sign-in-again > .row { order: -1 }
.sign-in-again::backdrop { background: var(--background) }
