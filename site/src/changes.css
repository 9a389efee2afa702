.changes { width: 42rem }
h2 { overflow-wrap: anywhere }

@media (width < 40rem) {
  /* The rows are cards here, and the columns' widths would push the file's side out of sight. */
  .changes :global(table) { width: 100% !important; min-width: 0 !important }
}
