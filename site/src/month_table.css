.month { grid-column: 1 / -1; display: grid; grid-template-columns: minmax(0, 1fr); gap: 0.75rem; padding: 1rem }
header { display: flex; flex-wrap: wrap; align-items: baseline; justify-content: space-between; gap: 0.5rem }
h2 { margin: 0; font-size: 1.25rem }
.hint { max-width: 60rem }
.leans { color: var(--flag); font-weight: 700 }

.key { display: flex; flex-wrap: wrap; gap: 0 1rem; margin: 0; color: var(--muted-foreground); font-size: 0.8rem }
.key span { display: flex; align-items: center; gap: 0.35rem }
.key i { flex: none; width: 0.75rem }
.key .covered { width: 1.25rem; border-radius: 1rem }
.key :is(.wet, .blank) { height: 0.9rem }

.strip { display: flex; height: 1.75rem }
.strip span { display: flex; flex: 1; align-items: end; padding-inline: 1px; cursor: pointer }
.strip span:hover, .chosen { background: var(--chosen-wash) }

i { flex: 1 }
.wet { min-height: 3px; border-radius: 2px 2px 0 0; background: var(--rain) }
.dry { height: 2px; background: var(--dry) }
.blank { height: 100%; background: var(--hatching) }
.covered { align-self: center; height: 0.4rem; margin-inline: -1px; background: var(--rain) }
.first { margin-left: 0; border-radius: 1rem 0 0 1rem }
.last { margin-right: 0; border-radius: 0 1rem 1rem 0 }
.flagged { min-height: 5px; background: var(--flag) }

@media (width < 40rem) {
  .strip span { padding-inline: 0.5px }
}
