/* The list of series */
.series h2 { margin: 0; min-width: 0; overflow-wrap: anywhere }
.series .facts { margin: 0; padding: 0 }
.signatures { list-style: none; margin: 0; padding: 0; font-size: 0.85rem; overflow-wrap: anywhere }

/* Starting one */
.schedule-fields, .preview {
  display: grid;
  grid-template-columns: repeat(auto-fit, minmax(min(100%, 16rem), 1fr));
  gap: 1rem;
}
.preview { margin: 0; padding: 1rem; border-radius: var(--radius); background: var(--selected) }
.preview dt { font-size: 0.8rem; color: var(--muted-foreground) }
.preview dd { margin: 0 }

/* Stopping one */
.stop-series h2 { overflow-wrap: anywhere }
.stop-series ul { margin: -0.5rem 0 0 }
