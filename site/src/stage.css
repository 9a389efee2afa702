.sky {
  position: relative;
  display: grid;
  grid-template-columns: minmax(0, 1fr) auto;
  background: linear-gradient(light-dark(#c5d3dc, #1a2530), light-dark(#eef1ee, #2c3b47));
}

canvas {
  display: block;
  width: 100%;
  height: clamp(22rem, 100dvh - 15.5rem, 50rem);
}

@media (width < 40rem) {
  .sky { grid-template-columns: minmax(0, 1fr) }
  canvas { height: 84vw }
}
