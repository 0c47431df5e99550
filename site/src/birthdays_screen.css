.birthday { display: grid; grid-template-columns: auto 1fr; align-items: start; gap: .85rem }
.birthday h3, .birthday p { margin: 0 }

.effects { grid-column: 1 / -1; margin: 0; padding: 0; border-radius: var(--radius); background: var(--muted); list-style: none }
.effects li { display: flex; flex-wrap: wrap; align-items: center; justify-content: space-between; gap: .4rem 1rem; margin: 0; padding: .6rem .9rem }
.effects li + li { border-top: 1px solid var(--border) }
.effects small { display: block; color: var(--muted-foreground) }
.change { display: flex; align-items: center; gap: .3rem }
