ul { margin: 0 -0.5rem; padding: 0; list-style: none; outline: none }
li { display: flex; flex-wrap: wrap; align-items: center; gap: 0 0.25rem; margin: 0; padding: 0.25rem 0.5rem; border-radius: 8px }
.selected { background: var(--chosen-wash) }
input { flex: 1; width: 0; min-height: 2rem; padding-block: 0 }
[role="alert"] { flex-basis: 100%; margin: 0.25rem 0; color: var(--flag); font-size: 0.8rem }
