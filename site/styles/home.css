/* The first screen */
.roomy { --gap: 1.25rem }
.roomy > * { --gap: 0.75rem }
.question-cards { display: grid; gap: 0.75rem; list-style: none; margin: 0; padding: 0 }
.question-cards:empty { display: none }
.question-card {
  position: relative;
  display: flex;
  flex-wrap: wrap;
  align-items: center;
  gap: 0.5rem 1rem;
}
.question-card > div { flex: 1 1 16rem; min-width: 0 }
.question-card .eyebrow { margin: 0 0 0.15rem }
.question-card h2 { margin-block: 0 0.15rem; overflow-wrap: anywhere }
.question-card:hover { border-color: var(--ring) }
.question-card.needs-you, .series-card.needs-you { border-color: var(--ring); background: var(--selected) }
.question-card h2 a { color: inherit; text-decoration: none }
.question-card h2 a::after { content: ""; position: absolute; inset: 0 }
.series-card h2 { margin: 0; min-width: 0; overflow-wrap: anywhere }
.series-card ul { list-style: none; margin: 0.5rem 0 0; padding: 0 }
.series-card li {
  display: grid;
  grid-template-columns: auto minmax(max-content, 1fr) auto;
  align-items: center;
  gap: 0 0.6rem;
  padding-block: 0.35rem;
  border-top: 1px solid var(--border);
}
.series-card li > a { font-weight: 550; overflow-wrap: anywhere }
.next-step {
  display: inline-flex;
  align-items: center;
  gap: 0.35rem;
  font-weight: 600;
  color: var(--primary-text);
}
.leaders .yours { font-weight: 600; color: var(--primary-text) }
.contest-rules { display: grid; gap: 0.5rem; list-style: none; margin: 0; padding: 0 }
.contest-rules li { display: flex; align-items: baseline; gap: 0.2rem }

@media (width < 40rem) {
  .series-card li { grid-template-columns: minmax(0, 1fr) auto }
  .series-card li > :last-child { grid-area: 1 / 2 / span 2 }
}
