.page {
  display: grid;
  gap: 1.75rem;
  width: 100%;
  max-width: 46rem;
  margin-inline: auto;
  padding: clamp(1.25rem, 6vw, 3.5rem);
  border: 1px solid var(--border);
  border-radius: 4px 14px 14px 4px;
  background: var(--paper);
  box-shadow: inset 14px 0 18px -18px #3b1d1070, var(--shadow);
}
hgroup { display: grid; justify-items: center; text-align: center }
h2 { font-size: clamp(1.8rem, 5vw, 2.5rem); font-weight: 500; line-height: 1.15; overflow-wrap: anywhere; text-wrap: balance }

.prose { font: 1.22rem/1.65 var(--font-heading) }
.prose > p:first-child::first-letter { initial-letter: 2; margin-inline-end: .4rem; color: var(--primary-text) }

.afterword { padding-top: 1.5rem; border-top: 1px solid var(--border); break-inside: avoid }

@media print {
  .page { padding: 0; border: 0; background: none; box-shadow: none; break-before: page }
}
