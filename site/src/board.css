/* Anything that appeared where the letters were would wipe them from the mind's eye, so the slots come late. */
.slot { stroke: #4a4368; stroke-width: 5; stroke-linecap: round; animation: arrive 400ms 700ms backwards }
.slot.current { stroke: var(--amber) }

/* This fills a letter's share of the board. It never shows, even while it's tapped. */
.place { fill: transparent; cursor: pointer; touch-action: manipulation; -webkit-tap-highlight-color: transparent }

.revealed:not(.asked) { opacity: 0.16 }

@keyframes arrive { from { opacity: 0 } }
