.stage-parent_decides { --stage: light-dark(#2b6a9b, #86bde6) }
.stage-both_agree { --stage: light-dark(#6a4fb8, #b7a5f0) }
.stage-decides_alone { --stage: light-dark(#a23d7d, #ec9ccd) }

.stage-path { display: flex; gap: .5rem; padding: 0; list-style: none }
.stage-path li {
  flex: 1;
  display: grid;
  align-content: start;
  gap: .15rem;
  margin: 0;
  padding: .75rem 1rem .9rem;
  border-top: 4px solid var(--stage);
  border-radius: 4px 4px var(--radius) var(--radius);
  background: color-mix(in srgb, var(--stage) 10%, var(--background));
}
.stage-path.has-current li:not([aria-current]) {
  border-color: color-mix(in srgb, var(--stage) 30%, var(--background));
  background: none;
}
.stage-path small { color: var(--stage); font-weight: 600 }
.stage-path strong { font: 600 1.15rem var(--font-heading) }
.stage-path p { margin: 0; color: var(--muted-foreground); font-size: .875rem }

@media (width < 40rem) {
  .stage-path { flex-direction: column; gap: .25rem }
  .stage-path li { border-top: 0; border-inline-start: 4px solid var(--stage); border-radius: 4px; padding-block: .5rem }
}
