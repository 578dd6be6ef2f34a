.welcome {
  display: grid;
  grid-template-columns: minmax(0, 1fr) minmax(0, 1fr);
  gap: clamp(2rem, 5vw, 5rem);
  max-width: 74rem;
  min-height: 100dvh;
  margin: 0 auto;
  padding: 0 2rem;
}

.pitch { display: grid; gap: 1.35rem; align-content: center; padding: 2rem 0 max(8rem, 10vw) }

h1 { font-size: clamp(2.4rem, 5vw, 4rem); line-height: 1.02 }
h1 em { color: #ffe6f3; text-shadow: 0 0 4px var(--pink), 0 0 18px var(--pink), 0 0 48px var(--pink) }

.lead { max-width: 32rem; font-size: 1.15rem; color: var(--soft) }

.steps { display: grid; gap: 0.6rem; margin: 0; padding: 0; list-style: none; color: var(--soft); counter-reset: step }
.steps li { position: relative; padding-left: 2.4rem; counter-increment: step }
.steps strong { color: var(--foreground) }

.steps li::before {
  content: counter(step);
  position: absolute;
  left: 0;
  width: 1.6rem;
  border: 1.5px solid var(--ice);
  border-radius: 50%;
  color: var(--ice);
  font-size: 0.85rem;
  line-height: calc(1.6rem - 3px);
  text-align: center;
}

.stays { display: grid; grid-template-columns: repeat(3, 1fr); gap: 0.5rem; max-width: 28rem; margin: 0; padding: 0; border: 0 }
.stays label { position: relative; display: block; padding: 0.6rem 0.7rem; border: 1.5px solid var(--line); border-radius: var(--radius); background: #08061a99 }
.stays label:has(:checked) { border-color: var(--ice); box-shadow: 0 0 14px #3fdcff55 }
.stays label:has(:focus-visible) { outline: 2px solid var(--foreground); outline-offset: 2px }
.stays input { position: absolute; inset: 0; width: 100%; height: 100%; margin: 0; opacity: 0; cursor: pointer }
.stays strong, .stays small { display: block; margin: 0; white-space: nowrap }

.unreadable { color: var(--amber) }

small { color: var(--soft) }
button { height: 3rem; padding: 0 1.5rem; font-size: 1.05rem }
button.primary { min-width: 11rem; box-shadow: 0 0 28px #ff4fa366 }

.roadside { display: grid; grid-template-rows: 1fr auto 1fr; padding-top: 2rem }
.roadside :global(.motel-sign) { grid-row: 2 }

/* This carries the sign's two poles down to the ground. */
.roadside::after {
  content: "";
  grid-row: 3;
  margin: -1px 30.6% 0;
  background: linear-gradient(90deg, #0d0919 8.9%, transparent 0 91.1%, #0d0919 0);
}

@media (prefers-reduced-motion: no-preference) {
  .draining { animation: drain 7s infinite }
  .beckoning { animation: beckon 7s infinite }
}

@keyframes drain { 0%, 50%, 92%, 100% { opacity: 1 } 58%, 84% { opacity: 0.08 } }
@keyframes beckon { 0%, 52%, 92%, 100% { opacity: 0 } 54%, 86% { opacity: 1 } }

@media (max-width: 760px) {
  .welcome { grid-template-columns: minmax(0, 1fr); gap: 0; align-content: start; padding: 0 1.25rem }
  .roadside { order: -1; display: block; width: min(62vw, 20rem); margin: 0 auto; padding-top: 1.25rem }
  .roadside::after { content: none }
  .pitch { gap: 1rem; padding-top: 1.25rem }
  .stays label { padding: 0.5rem; font-size: 0.85rem }
  .stays small { font-size: 0.72rem }
  button.primary { flex: 1 }
  .row:has(> :nth-child(3)) button { flex-grow: 1 }
  h1 { font-size: min(2rem, 6.6vw) }
  .lead { font-size: 1rem }
}
