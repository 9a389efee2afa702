.day { display: flex; align-items: center; gap: 0.25rem }
.day strong { min-width: 6.5rem; text-align: center }
.day .end { margin-left: auto }

.gauges { margin: 0 -0.5rem; padding: 0; list-style: none }

li {
  display: flex;
  flex-wrap: wrap;
  align-items: center;
  gap: 0 0.5rem;
  margin: 0;
  padding: 0.25rem 0.5rem;
  border-radius: 8px;
}

.selected { background: var(--chosen-wash) }
label { flex: 1; min-width: 0; overflow-wrap: anywhere }
input { width: 5rem; min-height: 2rem; padding-block: 0; text-align: right; font-variant-numeric: tabular-nums }
input::placeholder { font-style: italic }
.unit { width: 1.5rem; color: var(--muted-foreground); font-size: 0.8rem }
[role="alert"] { flex-basis: 100%; margin: 0.25rem 0; color: var(--flag); font-size: 0.8rem; overflow-wrap: anywhere }
