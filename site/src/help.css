.help { width: 40rem }
h2 { outline: none }
h3 { margin: 1rem 0 0; font-size: 0.95rem }
p { margin: 0.25rem 0 0; font-size: 0.875rem }
