.masthead { display: flex; align-items: center; gap: 0.5rem; padding-block: 0.75rem }

/* If the title's longest word won't fit beside the buttons, they go under it together. */
hgroup { flex: 1 1 10rem; gap: 0; min-width: min-content }
.controls { display: flex; align-items: center; gap: 0.5rem; margin-inline-start: auto }
h1 { margin: 0; font-size: 1.6rem; line-height: 1.15 }
hgroup p { margin: 0; font-size: 0.875rem }

.invitation {
  display: flex;
  align-items: center;
  gap: 0.6rem;
  margin: 0 0.75rem 0 0;
  color: var(--muted-foreground);
  font-size: 0.875rem;
}

.invitation button { flex: none; box-shadow: inset 0 0 0 1px var(--primary-text); background: var(--card); color: var(--primary-text) }

@media (width < 62rem) {
  .masthead { flex-wrap: wrap }
  .invitation { order: 1; flex-basis: 100%; justify-content: space-between; margin: 0 }
}

@media (width < 40rem) {
  .controls { gap: 0.1rem }
  h1 { font-size: 1.1rem }
  hgroup p { display: none }
}
