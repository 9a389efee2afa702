/* The colors, and what several parts share. Each part's own styles are beside it, in src. */
@import "stet/look";

@palette { color: #1f66a8; gray: warm }

:root {
  --font-heading: "Iowan Old Style", "Palatino Linotype", Palatino, Georgia, "Liberation Serif", serif;
  --radius: 10px;
  --footer-height: 5.75rem;
  --rain: light-dark(#2f7fc1, #62aee8);
  --dry: light-dark(#cdb983, #8d7f55);
  --hatching: repeating-linear-gradient(135deg, light-dark(#d9d7d0, #41464c) 0 1px, transparent 1px 4px);
  --chosen-wash: light-dark(#fff5d6, #38321d);
  --flag: light-dark(#b8480f, #ffa36b);
  --flag-wash: light-dark(#fff1e6, #3a2618);
}

html, body { background: light-dark(#f6f3ea, #0f0d0b) }

.panel {
  background: var(--card);
  border: 1px solid var(--border);
  border-radius: 14px;
  overflow: clip;
}

.hint { margin: 0; color: var(--muted-foreground); font-size: 0.8rem }
