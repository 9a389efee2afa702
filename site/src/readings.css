.day { display: flex; align-items: center; gap: 0.25rem }
.day strong { min-width: 6.5rem; text-align: center }
.day .end { margin-left: auto }

.headings { display: flex; justify-content: end; margin-bottom: -0.5rem; color: var(--muted-foreground); font-size: 0.75rem }
.headings span { min-width: 5.75rem; text-align: right }

.gauges { margin: 0 -0.5rem; padding: 0; list-style: none }

li {
  display: flex;
  flex-wrap: wrap;
  align-items: center;
  gap: 0 0.5rem;
  margin: 0;
  padding: 0.25rem 0.5rem;
  border-radius: 8px;
}

.selected { background: var(--chosen-wash) }
label { flex: 1; min-width: 0; overflow-wrap: anywhere }
input { width: 5rem; min-height: 2rem; padding-block: 0; text-align: right; font-variant-numeric: tabular-nums }
input::placeholder { font-style: italic }
.others { width: 5.25rem }
[role="alert"] { flex-basis: 100%; margin: 0.25rem 0; color: var(--flag); font-size: 0.8rem; overflow-wrap: anywhere }
