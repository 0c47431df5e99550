.tally { flex: 0 1 21rem; display: grid; gap: .35rem }
.counts { display: flex; flex-wrap: wrap; gap: 0 .8rem; font-size: .85rem }
.bar { display: flex; gap: 2px; height: .5rem; print-color-adjust: exact }
.bar span { border-radius: 4px }
.bar-allowed { background: light-dark(#2f9560, #58c08a) }
.bar-reserves { background: var(--primary) }
.bar-waiting { background: light-dark(#e3a83b, #d9a441) }
.bar-not_coming { background: var(--muted-foreground) }
.bar-blocked { background: light-dark(#cf4b45, #ec7b75) }

@media (width < 40rem) { .tally { flex-basis: 100%; order: 1 } }
