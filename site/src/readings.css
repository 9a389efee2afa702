.day { display: flex; align-items: center; gap: 0.25rem }
.day strong { min-width: 6.5rem; text-align: center }
.day .end { margin-left: auto }

.headings { display: flex; justify-content: end; margin-bottom: -0.5rem; color: var(--muted-foreground); font-size: 0.75rem }
.headings span { min-width: 5.375rem; text-align: right }
.headings .days-covered { min-width: 2.625rem }

.gauges { margin: 0 -0.5rem; padding: 0; list-style: none }

li {
  display: flex;
  flex-wrap: wrap;
  align-items: center;
  gap: 0 0.375rem;
  margin: 0;
  padding: 0.25rem 0.5rem;
  border-radius: 8px;
}

.selected { background: var(--chosen-wash) }

/* If a name has a word that won't fit beside the numbers, they go under it together. */
label { display: block; flex: 1; min-width: auto; max-width: 100%; overflow-wrap: break-word }
.numbers { display: flex; align-items: center; gap: 0.375rem; margin-left: auto }

input { width: 4.75rem; min-height: 2rem; padding: 0 0.45rem; text-align: right; font-variant-numeric: tabular-nums }
input::placeholder { font-style: italic }
.days-covered, .days-covered input { width: 2.25rem }
.single { color: var(--muted-foreground) }
.others { width: 5rem }
.covers { flex-basis: 100%; margin: 0.15rem 0 }
.covers button { min-height: 1.5rem; color: var(--primary-text) }
[role="alert"] { flex-basis: 100%; margin: 0.25rem 0; color: var(--flag); font-size: 0.8rem; overflow-wrap: anywhere }

@media (width < 22rem) {
  .headings { margin-right: -0.5rem }
  .gauges { margin-inline: -1rem }
  li, .numbers { column-gap: 0.25rem }
}
