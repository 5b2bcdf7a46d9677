/* Answering ahead */
.answer-rows { gap: 0; max-width: 52rem }
.answer-row {
  display: grid;
  grid-template-columns: minmax(0, 1fr) 15rem;
  gap: 0.5rem 1.5rem;
  align-items: center;
  min-width: 0;
  margin: 0;
  padding: 0.75rem;
  border: 0;
  border-top: 1px solid var(--border);
  border-radius: 0;
}
.answer-row.changed { background: var(--selected) }
.answer-row h2 { margin: 0; font-size: 1rem; overflow-wrap: anywhere }
.answer-row small { display: block }
.answer-row .badge { margin: 0.25rem 0.25rem 0 0; white-space: normal }
.answer-row input { scroll-margin-block: 9rem }
.answer-rows > footer {
  position: sticky;
  bottom: 0;
  display: flex;
  align-items: center;
  justify-content: space-between;
  margin: 0;
  padding: 0.75rem;
  border-top: 1px solid var(--border);
  background: var(--background);
}

/* The nav is then a bar along the bottom. */
@media (width <= 48rem) {
  .answer-rows > footer { bottom: calc(3.5rem + env(safe-area-inset-bottom)) }
}

@media (width < 40rem) {
  .answer-row { grid-template-columns: minmax(0, 1fr) }
}
