ul { display: grid; gap: 0.5rem; margin: 0; padding: 0; list-style: none }
li { margin: 0; padding: 0.6rem 0.75rem; border: 1px solid transparent; border-radius: 10px }
li p { margin: 0.15rem 0 0; font-size: 0.85rem }

h3 {
  display: flex;
  align-items: center;
  gap: 0.4rem;
  margin: 0;
  font-family: inherit;
  font-size: 0.9rem;
}

.surprise { background: var(--flag-wash) }
.surprise h3 { color: var(--flag) }
.surprise button { box-shadow: inset 0 0 0 1px var(--border); background: var(--card) }
.shown { border-color: var(--flag) }
.row { --gap: 0.35rem; margin-top: 0.45rem }

.habit { background: var(--muted) }

.confirmed { display: flex; align-items: center; gap: 0.4rem; padding-block: 0; font-size: 0.85rem }
.confirmed span { flex: 1 }
