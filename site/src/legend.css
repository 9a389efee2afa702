.legend {
  display: flex;
  flex-direction: column;
  width: 3.4rem;
  margin: 0;
  padding: 1rem 0;
  list-style: none;
  font-size: 0.75rem;
  font-variant-numeric: tabular-nums;
}

li { display: flex; align-items: center; gap: 0.35rem; margin: 0 }
.unit { margin-bottom: 0.25rem; font-weight: 600 }
span { width: 0.75rem; height: 1.6rem }

@media (width < 40rem) {
  .legend { flex-direction: row; justify-content: center; width: auto; padding: 0 }
  li { flex-direction: column; gap: 0 }
  .unit { order: 1; justify-content: end; margin: 0 0 0 0.25rem }
  span { width: 2rem; height: 0.5rem }
}
