.tools { display: grid; place-content: center; gap: 0.35rem; min-height: var(--footer-height); padding: 0.5rem }
.choices { display: flex; justify-content: center; gap: 0.25rem }
button[aria-pressed="true"] { background: var(--primary); color: var(--primary-foreground) }
p { max-width: none; text-align: center }

@media (width < 40rem) {
  .choices { display: grid; grid-template-columns: repeat(3, 1fr) }
}
