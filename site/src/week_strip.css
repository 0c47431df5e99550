.week { display: flex; align-items: center; gap: .4rem }
.day {
  flex: 1;
  display: grid;
  min-width: 0;
  padding-top: .45rem;
  border: 1px solid var(--border);
  border-radius: var(--radius);
  background: var(--card);
  color: inherit;
  text-align: center;
  text-decoration: none;
}
.day:hover, .today { border-color: var(--primary) }
.day small { color: inherit }
.day b { font: 600 1.35rem var(--font-heading) }
.dots { height: 1.1rem; color: var(--primary-text); font-size: 1.4rem; line-height: .9rem }
.day[aria-current] { border-color: var(--primary); background: var(--primary); color: var(--primary-foreground) }
.day[aria-current] .dots { color: inherit }

@media (width < 40rem) { .week { gap: 2px; margin-inline: -.6rem } }
@media print { .week { display: none } }
