hgroup { flex: 1 1 20rem }
h2 { font-size: 1.25rem }
p { margin: 0; font-size: 0.875rem }

@media (width < 40rem) {
  h2 { font-size: 1.1rem }

  /* The caption's length changes from day to day, and the picture mustn't jump as it plays. */
  .summary { min-height: 2lh }
}
