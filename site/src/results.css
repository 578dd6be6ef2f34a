.results { display: grid; grid-template-columns: minmax(0, 1fr); gap: 2.5rem; max-width: 72rem; margin: 0 auto; padding: 1.75rem 2rem max(11rem, 17vw); outline: none }

header { display: grid; grid-template-columns: minmax(0, 1fr) 18rem; gap: 1rem 2rem; align-items: end; margin-bottom: -1rem }
.summary { display: grid; gap: 0.5rem }
.eyebrow { color: var(--pink); font-size: 0.8rem; font-weight: 700; letter-spacing: 0.16em; text-transform: uppercase }
h1 { font-size: clamp(1.5rem, 2.9vw, 2.1rem); line-height: 1.15; text-wrap: balance }
.results :global(h2) { font-family: var(--font-heading); font-size: 1.4rem }
.verdict { color: var(--soft); font-size: 1.1rem }
.comparison { color: var(--green); font-size: 1.1rem }
.covers { color: var(--amber) }
.offer { display: flex; flex-wrap: wrap; gap: 0.5rem 1rem; align-items: center; margin-top: 0.25rem; color: var(--soft) }
.offer button { height: 2.6rem; border: 1px solid var(--green) }

.method { display: grid; grid-template-columns: minmax(0, 1fr) minmax(0, 1fr); gap: 1.5rem 3rem; align-items: start }
.method p { margin-top: 0.75rem; color: var(--soft) }
.figures { display: grid; grid-template-columns: minmax(0, 1fr); gap: 0.75rem }

.whole-signs { display: grid; grid-template-columns: minmax(0, 1fr); gap: 0.75rem }
.whole-signs p { color: var(--soft) }
.whole-signs :global(td.spelling) { white-space: nowrap }

.actions { display: grid; grid-template-columns: 1fr 1fr; gap: 0.5rem }
.actions button { height: 2.6rem }
.actions .primary { grid-column: span 2 }

.left-out { margin-top: -1.75rem; color: var(--soft) }
.results :global(td.spelling) { font-family: ui-monospace, monospace; letter-spacing: 0.15em }
.results :global(:is(th, td)) { padding-inline: min(1rem, 2.5vw); background: var(--panel) }
.results :global(:is(.delays, .signs, .wholes)) { margin-inline: 0; padding-inline: 0; border: 1px solid var(--line); border-radius: 16px }

@media (max-width: 760px) {
  .results { padding-inline: 1rem }
  .whole-signs :global(td.spelling) { white-space: pre }
  header, .method { grid-template-columns: minmax(0, 1fr) }
}
