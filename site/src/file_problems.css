.file-problems {
  position: sticky;
  z-index: 5;
  top: 0;
  display: flex;
  flex: none;
  flex-direction: column;
  gap: 0.3rem;
  max-height: 35dvh;
  padding: 0.5rem 0.75rem;
  border: 1px solid var(--flag);
  border-radius: var(--radius);
  background: var(--flag-wash);
  font-size: 0.875rem;
}

header { display: flex; align-items: center; justify-content: space-between; gap: 0.5rem }
div { overflow-y: auto }
p { margin: 0.2rem 0; overflow-wrap: anywhere }

/* On the page, it stays under any warning, and a field that's scrolled to stays clear of it. */
:global(.page) > .file-problems { top: var(--warning-height); margin-bottom: 0.75rem }
:global(:root:has(.page > .file-problems)) { scroll-padding-top: calc(var(--warning-height) + 35dvh) }
