.keypad { display: grid; gap: 0.6rem; width: min(100%, 32rem) }
.keypad:not(.arrived) { visibility: hidden }
.keypad.arrived { animation: arrive 400ms }
button { touch-action: manipulation }

.letters { display: flex; flex-wrap: wrap; gap: 5px; justify-content: center; --across: 10 }

.letters button {
  display: grid;
  place-items: center;
  width: calc((100% - (var(--across) - 1) * 5px) / var(--across) - 0.1px);
  height: 2.75rem;
  border: 1px solid var(--line);
  border-radius: 9px;
  background: var(--panel);
}

.letters svg { height: 1.35rem; fill: none; stroke: var(--soft); stroke-width: 10; stroke-linecap: round; stroke-linejoin: round }

.actions { display: grid; grid-template-columns: 3fr 2fr 5fr; gap: 5px }
.actions button { height: 2.75rem }

@keyframes arrive { from { opacity: 0 } }

@media (hover: hover) {
  .letters button:hover { border-color: var(--amber) }
}

@media (hover: none) {
  kbd { display: none }
}

@media (max-width: 560px) {
  .letters { --across: 7 }
  kbd { display: none }
}
