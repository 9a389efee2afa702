@import "stet/look";

@palette { color: #1f66a8; gray: warm }

:root {
  --font-heading: "Iowan Old Style", "Palatino Linotype", Palatino, Georgia, "Liberation Serif", serif;
  --radius: 10px;
  --footer-height: 5.75rem;
  --rain: light-dark(#2f7fc1, #62aee8);
  --dry: light-dark(#cdb983, #8d7f55);
  --hatching: repeating-linear-gradient(135deg, light-dark(#d9d7d0, #41464c) 0 1px, transparent 1px 4px);
  --chosen-wash: light-dark(#fff5d6, #38321d);
  --flag: light-dark(#b8480f, #ffa36b);
  --flag-wash: light-dark(#fff1e6, #3a2618);
}

html, body { background: light-dark(#f6f3ea, #0f0d0b) }

.page {
  max-width: 96rem;
  margin-inline: auto;
  padding: 0 1.25rem 2.5rem;
}

/* The warning lies along the top of the window, and the page and its dialogs start below it. */
:root { --warning-height: 0px; padding-top: var(--warning-height); scroll-padding-top: var(--warning-height) }
:root:has(.unsaved) { --warning-height: 3.75rem }
:root:has(.unsaved) dialog { top: var(--warning-height); max-height: calc(100dvh - var(--warning-height) - 1rem) }

.unsaved {
  inset: 0 0 auto;
  display: flex;
  align-items: center;
  justify-content: center;
  gap: 0.75rem;
  width: auto;
  max-width: none;
  min-height: var(--warning-height);
  margin: 0;
  padding: 0.2rem 0.6rem;
  border: 0;
  border-bottom: 2px solid var(--flag);
  border-radius: 0;
  background: var(--flag-wash);
  color: var(--foreground);

  p { margin: 0; font-size: 0.875rem; line-height: 1.2 }
  button { flex: none }
}

.file-problems {
  position: sticky;
  z-index: 5;
  top: 0;
  display: flex;
  flex: none;
  flex-direction: column;
  gap: 0.3rem;
  max-height: 35dvh;
  padding: 0.5rem 0.75rem;
  border: 1px solid var(--flag);
  border-radius: var(--radius);
  background: var(--flag-wash);
  font-size: 0.875rem;

  header { display: flex; align-items: center; justify-content: space-between; gap: 0.5rem }
  div { overflow-y: auto }
  p { margin: 0.2rem 0; overflow-wrap: anywhere }
}

.page > .file-problems { top: var(--warning-height); margin-bottom: 0.75rem }
:root:has(.page > .file-problems) { scroll-padding-top: calc(var(--warning-height) + 35dvh) }

.masthead {
  display: flex;
  align-items: center;
  gap: 0.5rem;
  padding-block: 0.75rem;

  /* If the title's longest word won't fit beside the buttons, they go under it together. */
  hgroup { flex: 1 1 10rem; gap: 0; min-width: min-content }
  .controls { display: flex; align-items: center; gap: 0.5rem; margin-inline-start: auto }
  h1 { margin: 0; font-size: 1.6rem; line-height: 1.15 }
  hgroup p { margin: 0; font-size: 0.875rem }
}

.invitation {
  display: flex;
  align-items: center;
  gap: 0.6rem;
  margin: 0 0.75rem 0 0;
  color: var(--muted-foreground);
  font-size: 0.875rem;

  button { flex: none; box-shadow: inset 0 0 0 1px var(--primary-text); background: var(--card); color: var(--primary-text) }
}

main {
  display: grid;
  grid-template-columns: minmax(0, 1fr) 22.5rem;
  gap: 1rem;
}

.panel {
  background: var(--card);
  border: 1px solid var(--border);
  border-radius: 14px;
  overflow: clip;
}

.scene > header {
  display: flex;
  flex-wrap: wrap;
  align-items: center;
  gap: 0.5rem;
  padding: 0.65rem 1rem;

  hgroup { flex: 1 1 20rem }
  h2 { font-size: 1.25rem }
  p { margin: 0; font-size: 0.875rem }
}

/* The side panel takes its height from the picture beside it, and scrolls if it needs more. */
main > aside { display: flex; flex-direction: column; contain: size }
.pane { margin: 0; display: flex; flex: 1; flex-direction: column; gap: 0.6rem; padding: 0.75rem 1rem; overflow-y: auto }
[role="tablist"] { flex: none; padding: 0.4rem 1rem 0 }

.flag-count {
  min-width: 1.15rem;
  border-radius: 1rem;
  background: var(--flag);
  color: var(--card);
  font-size: 0.72rem;
  font-weight: 700;
  line-height: 1.15rem;
  text-align: center;
}

.hint { margin: 0; color: var(--muted-foreground); font-size: 0.8rem }

@media (width < 62rem) {
  main { grid-template-columns: minmax(0, 1fr) }
  main > aside { contain: none }
  .masthead { flex-wrap: wrap }
  .invitation { order: 1; flex-basis: 100%; justify-content: space-between; margin: 0 }
}

@media (width < 40rem) {
  .page { padding-inline: 0.6rem }
  .masthead .controls { gap: 0.1rem }
  .masthead h1 { font-size: 1.1rem }
  .masthead hgroup p { display: none }
  .scene > header h2 { font-size: 1.1rem }

  /* The caption's length changes from day to day, and the picture mustn't jump as it plays. */
  .summary { min-height: 2lh }

  /* The rows are cards here, and the columns' widths would push the file's side out of sight. */
  .changes table { width: 100% !important; min-width: 0 !important }

  /* A month doesn't fit beside its label. */
  .month td:has(.strip) { padding-inline: 0 }
  .month td:has(.strip)::before { position: static; float: none; margin: 0 }
}

/* The rows aren't cards here, but six columns don't fit, so the strip goes under the other five. */
@media (48rem < width < 62rem) {
  .month table { min-width: 0 !important }
  .month :is(table, thead, tbody) { display: block }
  .month tr { display: grid; grid-template-columns: minmax(0, 1fr) 9.5rem 8rem 6.5rem 10rem }
  .month :is(th, td) { width: auto !important; height: auto; padding-inline-start: 0 }
  .month tr > :nth-child(2) { grid-area: 2 / 1 / auto / -1; padding: 0 }
  .month thead th:nth-child(2) { height: 0; border: 0; overflow: hidden }
  .month td:has(.strip) { padding-bottom: 0.5rem }
  .month tbody tr > :not(:nth-child(2)) { border: 0 }
}

.month tr { --row-background: var(--card) }
