.margin-notes { padding-top: 1.5rem; border-top: 1px solid var(--border) }
figure { display: grid; gap: .15rem; break-inside: avoid }
figure, blockquote, figcaption { margin: 0 }
blockquote { padding: 0; border: 0; color: var(--primary-text); font: italic 1.2rem/1.4 var(--font-heading); overflow-wrap: anywhere; white-space: pre-line }
figcaption { color: var(--muted-foreground) }
form { max-width: none }

@media print {
  form, button { display: none }
}
