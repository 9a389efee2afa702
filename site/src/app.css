.page {
  max-width: 96rem;
  margin-inline: auto;
  padding: 0 1.25rem 2.5rem;
}

main {
  display: grid;
  grid-template-columns: minmax(0, 1fr) 22.5rem;
  gap: 1rem;
}

.scene > header {
  display: flex;
  flex-wrap: wrap;
  align-items: center;
  gap: 0.5rem;
  padding: 0.65rem 1rem;
}

@media (width < 62rem) {
  main { grid-template-columns: minmax(0, 1fr) }
}

@media (width < 40rem) {
  .page { padding-inline: 0.6rem }
}
