.month { grid-column: 1 / -1; display: grid; grid-template-columns: minmax(0, 1fr); gap: 0.75rem; padding: 1rem }
header { display: flex; flex-wrap: wrap; align-items: baseline; justify-content: space-between; gap: 0.5rem }
h2 { margin: 0; font-size: 1.25rem }
.hint { max-width: 60rem }
.month :global(tr) { --row-background: var(--card) }
.leans { color: var(--flag); font-weight: 700 }

.key { display: flex; flex-wrap: wrap; gap: 0 1rem; margin: 0; color: var(--muted-foreground); font-size: 0.8rem }
.key span { display: flex; align-items: center; gap: 0.35rem }
.key i { flex: none; width: 0.75rem }
.key .covered { width: 1.25rem; border-radius: 1rem }
.key :is(.wet, .blank) { height: 0.9rem }

.strip { display: flex; height: 1.75rem }
.strip span { display: flex; flex: 1; align-items: end; padding-inline: 1px; cursor: pointer }
.strip span:hover, .chosen { background: var(--chosen-wash) }

i { flex: 1 }
.wet { min-height: 3px; border-radius: 2px 2px 0 0; background: var(--rain) }
.dry { height: 2px; background: var(--dry) }
.blank { height: 100%; background: var(--hatching) }
.covered { align-self: center; height: 0.4rem; margin-inline: -1px; background: var(--rain) }
.first { margin-left: 0; border-radius: 1rem 0 0 1rem }
.last { margin-right: 0; border-radius: 0 1rem 1rem 0 }
.flagged { min-height: 5px; background: var(--flag) }

@media (width < 40rem) {
  .strip span { padding-inline: 0.5px }

  /* The rows are cards here, and a month doesn't fit beside its label. */
  .month :global(td:has(.strip)) { padding-inline: 0 }
  .month :global(td:has(.strip))::before { position: static; float: none; margin: 0 }
}

/* The rows aren't cards here, but six columns don't fit, so the strip goes under the other five. */
@media (48rem < width < 62rem) {
  .month :global(table) { min-width: 0 !important }
  .month :global(:is(table, thead, tbody)) { display: block }
  .month :global(tr) { display: grid; grid-template-columns: minmax(0, 1fr) 9.5rem 8rem 6.5rem 10rem }
  .month :global(:is(th, td)) { width: auto !important; height: auto; padding-inline-start: 0 }
  .month :global(tr > :nth-child(2)) { grid-area: 2 / 1 / auto / -1; padding: 0 }
  .month :global(thead th:nth-child(2)) { height: 0; border: 0; overflow: hidden }
  .month :global(td:has(.strip)) { padding-bottom: 0.5rem }
  .month :global(tbody tr > :not(:nth-child(2))) { border: 0 }
}
