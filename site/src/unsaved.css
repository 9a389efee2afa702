/* The warning lies along the top of the window, and the page and its dialogs start below it. */
:global(:root) { --warning-height: 0px; padding-top: var(--warning-height); scroll-padding-top: var(--warning-height) }
:global(:root:has(.unsaved)) { --warning-height: 3.75rem }
:global(.page.has-warning dialog) { top: var(--warning-height); max-height: calc(100dvh - var(--warning-height) - 1rem) }

.unsaved {
  inset: 0 0 auto;
  display: flex;
  align-items: center;
  justify-content: center;
  gap: 0.75rem;
  width: auto;
  max-width: none;
  min-height: var(--warning-height);
  margin: 0;
  padding: 0.2rem 0.6rem;
  border: 0;
  border-bottom: 2px solid var(--flag);
  border-radius: 0;
  background: var(--flag-wash);
  color: var(--foreground);
}

p { margin: 0; font-size: 0.875rem; line-height: 1.2 }
button { flex: none }
