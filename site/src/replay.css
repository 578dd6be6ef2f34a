.replay {
  display: grid;
  grid-template: "sign plot" auto "controls controls" auto / minmax(0, 4fr) minmax(0, 5fr);
  gap: 1.25rem 3rem;
  align-items: center;
  padding: 1.5rem 2rem;
  border: 1px solid var(--line);
  border-radius: 20px;
  background: var(--panel);
}

figure { display: grid; gap: 0.6rem; margin: 0 }
figcaption { margin: 0; color: var(--soft); font-size: 0.875rem }
.sign { grid-area: sign; width: 100%; max-width: clamp(17rem, 52vh, 26rem); justify-self: center }
.plot { grid-area: plot }
.readout { color: var(--foreground); font-size: 1.2rem; font-weight: 700; font-variant-numeric: tabular-nums; text-align: center }

.cold { fill: none; stroke: #17162a; stroke-width: 8; stroke-linecap: round; stroke-linejoin: round }

.controls { grid-area: controls; display: flex; flex-wrap: wrap; gap: 0.75rem 1.25rem; align-items: center; justify-content: center }
.controls > button { width: 7rem }
.controls input { flex: 1; width: auto; min-width: 9rem }

.segmented { background: var(--night) }
.segmented button:not([aria-pressed="true"]) { background: none }

@media (max-width: 760px) {
  .replay { grid-template: "sign" "controls" "plot" / minmax(0, 1fr); padding: 1.25rem 0.9rem }
  .sign { max-width: 18rem }
}
