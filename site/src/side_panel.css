/* The side panel takes its height from the picture beside it, and scrolls if it needs more. */
aside { display: flex; flex-direction: column; contain: size }
.pane { margin: 0; display: flex; flex: 1; flex-direction: column; gap: 0.6rem; padding: 0.75rem 1rem; overflow-y: auto }
aside :global([role="tablist"]) { flex: none; padding: 0.4rem 1rem 0 }

.flag-count {
  min-width: 1.15rem;
  border-radius: 1rem;
  background: var(--flag);
  color: var(--card);
  font-size: 0.72rem;
  font-weight: 700;
  line-height: 1.15rem;
  text-align: center;
}

@media (width < 62rem) {
  aside { contain: none }
}
