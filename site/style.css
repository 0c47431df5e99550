@import "stet/look";

@palette { color: #5b46a8; gray: warm }

:root {
  --radius: 10px;
  --font-size: 15px;
  --font-heading: "Iowan Old Style", Charter, Georgia, serif;
}

/* A name, an address or a link can be longer than a phone is wide. It wraps, and is never cut off. */
body { overflow-wrap: anywhere }
.brand, .status, .list > li > div, .list small { white-space: normal }
.family > .row > button { max-width: 100%; white-space: normal }
.shell > header { min-height: min-content }
@media (width < 40rem) { .people > li > div { flex-basis: 100% } }

h1, h2, h3 { font-family: var(--font-heading) }
h1 { font-size: 2rem }
h2 { font-size: 1.4rem }
h3 { font-size: 1.25rem }
main section { border-top: 1px solid var(--border) }
form.full { max-width: none }

.brand { font-family: var(--font-heading) }
.whoami { flex-wrap: nowrap }
.whoami a { display: flex; align-items: center; gap: .5rem; min-width: 0; color: inherit; text-decoration: none }
.field-pair { display: grid; grid-template-columns: 1fr 1fr; align-items: start; gap: 1rem }
.prose { max-width: 46rem; white-space: pre-line }
a.title { color: inherit; font: 600 1.1rem var(--font-heading); text-decoration: none }
a.title:hover { color: var(--primary-text); text-decoration: underline }
.tiles { display: grid; grid-template-columns: repeat(auto-fill, minmax(15rem, 1fr)); gap: .75rem }
.child-tile { display: flex; align-items: center; gap: .75rem; padding: .75rem 1rem; color: inherit; text-decoration: none }
.child-tile:hover { border-color: var(--primary) }
.child-tile small { display: block; color: var(--muted-foreground) }
a.quiet { color: inherit; text-decoration: none }
a.quiet:hover { text-decoration: underline }
.date-picker { flex-wrap: nowrap }
.date-picker input { width: auto }
.alert > .row { flex: 1 }
@media print { .screen-only { display: none } }
.stage-date { margin-top: .25rem; font-size: .875rem }

/* Signing in */
.welcome { display: grid; grid-template-columns: minmax(0, 3fr) minmax(0, 2fr); align-items: center; gap: 3rem; max-width: 68rem; min-height: 100dvh; margin-inline: auto; padding: 2rem 1.25rem }
.welcome h1 { font-size: clamp(2rem, 5vw, 3.25rem); line-height: 1.1 }
.welcome .lead { font-size: 1.15rem; color: var(--muted-foreground) }
.welcome .mark { width: 3rem; height: 3rem; color: var(--primary-text) }
@media (width < 52rem) { .welcome { grid-template-columns: 1fr; align-content: center; gap: 1.5rem } }

.sign-in { width: 100%; max-width: 24rem; margin-inline: auto }
.sign-in button { width: 100%; min-height: 2.5rem }
.signed-out { visibility: hidden }
.sign-in-again { width: 26rem; border: 0; background: none; box-shadow: none }
.sign-in-again[open] { display: grid; gap: 1rem }
.sign-in-again > .row { order: -1 }
.sign-in-again::backdrop { background: var(--background) }
fieldset[name=code] { display: contents }
