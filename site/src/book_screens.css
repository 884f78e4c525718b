.timeline { display: grid; width: 100%; margin: 0; padding: 0; list-style: none }
.timeline > li { display: grid; grid-template-columns: clamp(4.25rem, 14vw, 6.5rem) minmax(0, 1fr); gap: clamp(.9rem, 3vw, 1.5rem) }
.timeline .chapter { margin-bottom: 1rem }

.when { position: relative; display: grid; align-content: start; padding: 1.1rem .9rem 0 0; border-inline-end: 2px solid var(--border); text-align: end }
.when::after { content: ""; position: absolute; top: 1.65rem; inset-inline-end: -7px; width: 12px; height: 12px; border-radius: 50%; background: var(--gold) }
.when strong { color: var(--primary-text); font: 500 1.45rem/1.3 var(--font-heading) }
.when small { color: var(--muted-foreground) }

.chapter { display: flex; gap: 1rem; align-items: start; justify-content: space-between; color: inherit; text-decoration: none; overflow-wrap: anywhere }
.chapter:hover { border-color: var(--primary); box-shadow: var(--shadow) }
.chapter h3 { margin-bottom: .25rem; font: 500 1.3rem/1.25 var(--font-heading) }
.chapter p { display: -webkit-box; overflow: hidden; -webkit-box-orient: vertical; -webkit-line-clamp: 3 }

.page-turns { width: 100%; max-width: 46rem; margin-inline: auto }

.cover { display: grid; gap: 1rem; justify-items: center; padding-block: 2.5rem; text-align: center }
.cover > :global(svg) { width: 3rem; height: 3rem; color: var(--primary-text) }
.cover h1 { font-size: clamp(2rem, 6vw, 3.2rem); font-weight: 500 }

@media print {
  .cover { padding-top: 30vh }
}
