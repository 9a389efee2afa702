.timeline { display: flex; align-items: center; gap: 1rem; min-height: var(--footer-height); padding: 0.65rem 1rem }
.controls { display: grid; gap: 0.25rem; width: 10rem }
.month { display: flex; align-items: center; justify-content: space-between; font-weight: 600 }

.days { position: relative; flex: 1; min-width: 0; border-radius: 6px; container-type: inline-size }
.days:has(:focus-visible) { outline: 2px solid var(--ring); outline-offset: 2px }

input {
  position: absolute;
  inset: 0;
  z-index: 1;
  width: 100%;
  height: 100%;
  margin: 0;
  opacity: 0;
  cursor: pointer;
  appearance: none;
}

/* A thumb that's as wide as a bar lines the slider's stops up with the bars. */
input::-webkit-slider-thumb { width: calc(100cqw / 30); height: 4rem; appearance: none }
input::-moz-range-thumb { width: calc(100cqw / 30); height: 4rem }

ol { display: flex; margin: 0; padding: 0; list-style: none }
li { position: relative; flex: 1; min-width: 0; margin: 0; padding-top: 0.75rem; border-radius: 5px }
.counted { background: light-dark(#eaf2f9, #1c2b38); border-radius: 0 }
.chosen { background: light-dark(#ffe9a8, #57481c) }
.chosen .numeral { color: var(--foreground); font-weight: 700 }

.flagged::before {
  content: "";
  position: absolute;
  top: 0.2rem;
  left: calc(50% - 3px);
  width: 6px;
  height: 6px;
  border-radius: 50%;
  background: var(--flag);
}

.well { display: flex; align-items: end; height: 2.4rem; margin-inline: 14% }
i { flex: 1 }
.wet { min-height: 4px; border-radius: 3px 3px 0 0; background: var(--rain) }
.dry { height: 2px; background: var(--dry) }
.unknown { height: 100%; border-radius: 3px; background: var(--hatching) }

.numeral {
  display: flex;
  justify-content: center;
  color: var(--muted-foreground);
  font-size: 0.7rem;
  line-height: 1.7;
}

@media (width < 40rem) {
  .timeline { flex-direction: column-reverse; align-items: stretch; gap: 0.5rem }
  .controls { grid-template-columns: 1fr 1fr; gap: 1rem; width: auto }
}

@container (width < 34rem) {
  li:not(.milestone) .numeral { visibility: hidden }
}
