.sky {
  position: relative;
  display: grid;
  grid-template-columns: minmax(0, 1fr) auto;
  background: linear-gradient(light-dark(#c5d3dc, #1a2530), light-dark(#eef1ee, #2c3b47));
}

canvas {
  display: block;
  width: 100%;
  height: clamp(22rem, 100dvh - 16rem, 50rem);
  cursor: crosshair;
  touch-action: pan-y pinch-zoom;
  user-select: none;
}

canvas:focus-visible { outline: 2px solid var(--ring); outline-offset: -2px }
.sketching { touch-action: pinch-zoom }

.margin { display: flex; flex-direction: column; justify-content: space-between; padding-bottom: 0.75rem }
.margin button { background: var(--card); box-shadow: 0 1px 3px rgb(0 0 0 / 0.2) }
.margin button[aria-pressed="true"] { background: var(--primary); color: var(--primary-foreground) }

.readout, .keys {
  position: absolute;
  left: 0.5rem;
  margin: 0;
  padding: 0.1rem 0.5rem;
  border-radius: 1rem;
  background: color-mix(in srgb, var(--card) 70%, transparent);
  color: var(--muted-foreground);
  font-size: 0.75rem;
  pointer-events: none;
}

.prompt {
  position: absolute;
  top: 24%;
  left: calc(50% - 1.7rem);
  width: max-content;
  max-width: 70%;
  margin: 0;
  padding: 0.5rem 1rem;
  border-radius: 10px;
  background: color-mix(in srgb, var(--card) 85%, transparent);
  text-align: center;
  translate: -50% 0;
  pointer-events: none;
}

.readout { bottom: 0.4rem }
.keys { display: none; top: 0.4rem }
canvas:focus-visible ~ .keys { display: block }
.readout:empty { display: none }
.probing { background: #ffd666; color: #27343f; font-size: 0.9rem; font-weight: 600 }

@media (width < 40rem) {
  .sky { grid-template-columns: minmax(0, 1fr) }
  canvas { height: 84vw }
  .margin { flex-direction: row; align-items: center; padding: 0 0.75rem 0.5rem }
  .prompt { left: 50% }
  .readout { top: 0.4rem; right: 0.5rem; bottom: auto; left: auto }
  .keys { top: 2.2rem }
}
