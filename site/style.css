@import "stet/look";

/* Courthouse navy on warm paper. The build works out the page's other colors from this. */
@palette { color: #24406b; gray: warm }

:root {
  --radius: 6px;
  --font-heading: "Iowan Old Style", "Palatino Linotype", Charter, Georgia, "DejaVu Serif", serif;
}

h1 .badge, h2 .badge { font-family: var(--font-sans); letter-spacing: 0; vertical-align: middle }
.brand { font-family: var(--font-heading) }
.me { display: inline-flex; align-items: center; gap: 0.5rem; color: inherit; text-decoration: none }
dialog.roomy { width: 44rem }
.pasted { min-height: 10rem; max-height: 40vh; white-space: pre; tab-size: 16 }
.log span { overflow-wrap: anywhere }
.steps { display: grid; gap: 0.9rem; padding-block: 1rem }
.steps li::marker { font-family: var(--font-heading); font-weight: 700; color: var(--primary-text) }
.short-form { max-width: 26rem }
.top-aligned { align-items: start }

.shelf-list { display: grid; grid-template-columns: repeat(auto-fill, minmax(14rem, 1fr)); gap: 0.75rem }
.shelf-list > li { padding: 0.75rem 1rem; border: 1px solid var(--border); border-radius: var(--radius); background: var(--card) }

/* A package's label, in a face that tells O from 0. */
.tag { font-family: ui-monospace, "SF Mono", Consolas, "DejaVu Sans Mono", monospace; font-weight: 600 }

/* Each result has one color, wherever it's shown. */
.is-found { --tone: light-dark(#1d6b45, #6fcf9c) }
.is-misplaced { --tone: light-dark(#1f5fae, #8ab8f5) }
.is-possibly_mistyped { --tone: light-dark(#945a00, #f0b95a) }
.is-missing { --tone: light-dark(#b3261e, #f7948c) }
.is-unknown { --tone: light-dark(#6f42a8, #c4a5f0) }
.is-not_counted { --tone: var(--muted-foreground) }
.badge[class*="is-"] { color: var(--tone); background: color-mix(in srgb, var(--tone) 13%, transparent) }

/* An inventory's totals */
.figures { display: grid; grid-template-columns: repeat(auto-fit, minmax(5.5rem, 1fr)); gap: 1rem }
.figure { display: grid; align-content: start; color: inherit; text-decoration: none }
.figure strong { color: var(--tone); font: 600 2.1rem / 1.15 var(--font-heading); font-variant-numeric: lining-nums }
.figure:hover span { text-decoration: underline }
.figure.is-unknown { padding-inline-start: 1rem; border-inline-start: 1px solid var(--border) }
.bar { display: flex; gap: 2px; height: 0.7rem; overflow: hidden; border-radius: 1rem; print-color-adjust: exact }
.bar span { min-width: 4px; background: var(--tone) }
.bar .is-not_counted { background: var(--border) }

.sections { display: flex; gap: 1.5rem; border-bottom: 1px solid var(--border) }
.sections a { padding: 0.5rem 0; margin-bottom: -1px; border-bottom: 2px solid transparent; color: var(--muted-foreground); font-weight: 500; text-decoration: none }
.sections a[aria-current] { border-color: var(--primary); color: var(--foreground) }

/* Results */
.package-name, .explanation { display: grid; align-content: start; gap: 0.1rem }
td .package-name, td .explanation { padding-block: 0.3rem }
.package-name .tag { white-space: nowrap }
.package-name { min-width: min(19rem, 50vw) }
.near-match { font-weight: 400 }
.near-match mark { font-weight: 700; color: inherit; background: color-mix(in srgb, goldenrod 35%, transparent) }
.row-actions { display: flex; align-items: center; justify-content: end; gap: 0.25rem }
dialog.in-cell { text-align: start; white-space: normal }
.tick, .back { display: inline-flex; align-items: center; gap: 0.35rem }
.remarks { display: block; margin-top: 0.25rem; font-style: italic; white-space: pre-line; overflow-wrap: anywhere }

/* The report, and the heading above it. Any label, name or note may be one long word. */
.report, hgroup { overflow-wrap: anywhere }
.report > ul { margin-block: 0.5rem 0; padding: 0; list-style: none }
.report li { display: grid; grid-template-columns: 3fr 2fr 5fr; gap: 0.25rem 1rem; margin: 0; padding-block: 0.45rem; break-inside: avoid }
.report .package-name { min-width: auto }
.report .package-name .tag { white-space: normal }
.report .who-counted li { padding-block: 0.15rem }
.who-counted .remarks { grid-column: 3; margin: 0 }
.signatures { display: none }

@media screen and (max-width: 40rem) {
  .sections { gap: 0.8rem }
  .report ul:not(.who-counted) li { grid-template-columns: 1fr }
}

@media print {
  .screen-only { display: none }
  .signatures { display: flex; gap: 2rem; margin-top: 5rem; break-inside: avoid }
  .signatures span { flex: 1; padding-top: 0.25rem; border-top: 1px solid }
}

/* Disputes */
.report .disputes li { grid-template-columns: 1fr 3fr 4fr 4fr }
.disputes li + li { border-top: 1px solid var(--border) }
.check { display: grid; align-content: start; justify-items: start; gap: 0.3rem }
.check small { display: block }
.question { display: flex; flex-wrap: wrap; align-items: center; gap: 0.25rem 0.6rem; padding-block: 0.2rem 0.4rem }
.paper-only { white-space: pre-wrap }

@media screen {
  .paper-only { display: none }
}

/* Updating the register */
.moves { max-height: 50vh }
.moves label { display: flex; flex-wrap: nowrap; align-items: center; gap: 0.6rem }
.moves .package-name { min-width: 0 }
.moves .explanation { padding-block: 0 }

/* An inventory's shelves */
.chips { display: flex; flex-wrap: wrap; gap: 0.35rem }
.chips:empty { display: none }
.board { display: grid; grid-template-columns: repeat(auto-fill, minmax(16rem, 1fr)); gap: 1rem; padding: 0; list-style: none }
.board > li { display: flex; flex-direction: column; gap: 0.75rem; margin: 0; padding: 1rem }
.board header { margin: 0; display: flex; align-items: baseline; justify-content: space-between; gap: 0.5rem }
.board h3 { margin: 0; font-size: 1.15rem; overflow-wrap: anywhere }
.board header small { flex: none }
.board button { margin-top: auto; align-self: start }
.turns { display: grid; gap: 0.25rem; margin: 0; padding: 0; list-style: none; font-size: 0.9em }
.turns li { display: flex; align-items: center; gap: 0.4rem; margin: 0 }
.choices { display: grid; gap: 0.25rem }
.choices label { display: flex; align-items: center; gap: 0.6rem; padding-block: 0.4rem }
.choices small { margin-inline-start: auto }

/* A counter's screens, which are used standing up, with one hand */
.counter-column { width: 100%; max-width: 34rem; margin-inline: auto }
.job { display: flex; align-items: center; gap: 0.75rem; padding: 1.1rem 1.25rem; color: inherit; text-decoration: none }
.job h2 { margin: 0 }
.job:hover { border-color: var(--primary) }
.job .end { margin-inline-start: auto }
.label-entry { display: flex; flex-flow: row wrap; gap: 0.5rem }
.label-entry :is(.field-error, .form-error) { flex-basis: 100% }
.label-entry :is(input, button) { height: 3.25rem; font-size: 1.2rem }
.label-entry input { flex: 1; min-width: 0; text-transform: uppercase }
.label-entry input::placeholder { font-family: var(--font-sans); font-weight: 400; text-transform: none }
.typed-labels .tag { font-size: 1.1rem; overflow-wrap: anywhere }

/* Signing in */
.doorway { padding: 12vh 1rem 2rem }
.sign-in { width: 100%; max-width: 26rem; margin-inline: auto }
.sign-in h1 { display: flex; align-items: center; gap: 0.6rem; color: var(--primary-text) }
.signed-out { visibility: hidden }
.sign-in-again { width: 26rem; border: 0; background: none; box-shadow: none }
.sign-in-again[open] { display: grid; gap: 1rem }
.sign-in-again > .row { order: -1 }
.sign-in-again::backdrop { background: var(--background) }
