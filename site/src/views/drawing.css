.drawing { display: grid; align-content: center; gap: 0.25rem; padding: 1rem 0.5rem 0.25rem }
.pair { display: grid; grid-template-columns: repeat(2, minmax(0, 1fr)); justify-items: center; width: 100% }
.pair :global(svg) { width: 40rem; max-width: 100%; max-height: 23rem }

.captions { margin: 0; gap: 0 0.5rem; text-align: center }
.captions dt, .captions dd { margin: 0; color: var(--board-muted); font-size: 0.875rem }
.captions .figure { color: var(--board-ink); font-size: 1.9rem; font-weight: 700; line-height: 1.2 }
#estimate .figure { color: var(--estimate) }
.captions .short { color: var(--copper); font-weight: 600 }

/* The legend and the zoom buttons share a strip under the frame, where no zoom can reach. */
.drawing :global(.zoomable) { padding-bottom: 3rem }

.legend {
  position: relative;
  display: flex;
  flex-wrap: wrap;
  justify-self: start;
  gap: 0.1rem 1rem;
  margin: -2.5rem 8.5rem 0 0;
  padding: 0.25rem 0.5rem;
  color: var(--board-muted);
  font-size: 0.8rem;
}

.legend li { display: flex; align-items: center; gap: 0.35rem; margin: 0 }
.legend li::before { content: ""; width: 0.8rem; height: 0.8rem; border-radius: 50% }
.key-sleeve::before { border: 3px solid var(--sleeve) }
.key-tape::before { border: 2px solid var(--tape) }
.key-spare::before { border: 1px solid var(--spare); background: color-mix(in srgb, var(--spare) 22%, transparent) }
.key-area::before { background: var(--estimate); opacity: 0.55 }
.key-outline::before { border: 2px dashed var(--copper) }

@media print {
  .key-area::before { opacity: 0.3 }
}
