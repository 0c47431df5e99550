.consent-form { display: grid; gap: .85rem }
.consent-form > *, h3, p { margin: 0 }
.needs-me { border-color: var(--primary); box-shadow: 0 0 0 1px var(--primary) }

header { display: flex; flex-wrap: nowrap; align-items: start; gap: .85rem }
h3 .muted { font-weight: 400 }
header .badge { flex: none; margin-inline-start: auto }
header p { font-size: .9rem }

.range-birthday { display: flex; align-items: center; gap: .4rem; color: var(--primary-text) }

.periods, .skipped { padding: 0; border-radius: var(--radius); background: var(--muted); list-style: none }
.periods li { display: grid; grid-template-columns: 12.5rem 1fr auto; align-items: center; gap: .25rem 1rem; margin: 0; padding: .6rem .9rem }
.skipped li { display: grid; grid-template-columns: 12.5rem 1fr; grid-auto-flow: column; align-items: center; gap: 0 1rem; margin: 0; padding: .4rem .9rem }
:is(.periods, .skipped) li + li { border-top: 1px dashed var(--input) }
:is(.periods, .skipped) small { display: flex; align-items: center; gap: .3rem; color: var(--muted-foreground) }
.outcome { display: flex; flex-wrap: wrap; justify-content: end; gap: .25rem }
.periods .birthday { color: var(--primary-text); font-weight: 600 }
.fold { justify-self: start }
@media screen { :is(.periods, .skipped) li.folded { display: none } }

footer { display: flex; flex-wrap: wrap; align-items: center; justify-content: space-between; gap: .6rem }
.choices { display: flex; gap: .5rem }
.choices button { min-width: 6.5rem; min-height: 2.6rem }
.choice-yes[aria-pressed=true] { border-color: transparent; background: #1c7444; color: white }
.choice-no[aria-pressed=true] { border-color: transparent; background: #b3312c; color: white }

/* Beside the sidebar, a middle column would be too narrow for whole words. */
@media (width < 40rem), screen and (width < 62rem) {
  .periods li { grid-template-columns: 1fr auto; column-gap: .25rem }
  .periods .reason { grid-area: 2 / 1 / 3 / 3 }
  .skipped li { grid-template-columns: 1fr auto auto; grid-auto-flow: row; column-gap: .5rem }
  .skipped small { grid-area: 2 / 1 / 3 / 4 }
  .outcome { flex-direction: column; align-items: end }
}

@media (width < 40rem) { .choices, .choices button { flex: 1 1 100% } }
