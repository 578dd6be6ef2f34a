/* The rows never change size, so the sign stays put from one phase to the next. */
.stage {
  display: grid;
  grid-template: 3.25rem minmax(0, 36rem) 14.5rem / minmax(0, 1fr);
  height: 100dvh;
  min-height: 30rem;
  padding: 0 1rem;
  outline: none;
}

header { display: grid; grid-template-columns: 1fr auto 1fr; gap: 1rem; align-items: center; color: var(--soft) }
header button { justify-self: start; color: inherit; white-space: nowrap }
header > :last-child { justify-self: end }
.count { font-size: 0.875rem; white-space: nowrap }

.lamps { display: grid; grid-template-columns: repeat(24, auto); gap: 4px }
.lamps.few { display: flex }
.lamps i { width: 7px; height: 7px; border-radius: 50%; background: var(--line) }
.lamps .lit { background: var(--amber) }

/* On a layer of its own, the flash repaints nothing but the sign. */
.sign { will-change: transform }

.panel { display: grid; gap: 0.7rem; align-content: start; justify-items: center; padding-top: 1rem; text-align: center }
.message { display: grid; gap: 0.4rem; justify-items: center }
.message h2 { font-size: 1.3rem }
.message p, .keys { color: var(--soft) }
.message .advice { color: var(--amber) }
.panel > button { min-width: 12rem; height: 2.75rem }

.marks { display: grid; grid-template-columns: repeat(4, minmax(0, 4.8rem)); gap: 0.5rem; margin: 0; padding: 0; list-style: none }
.marks li { display: grid; margin: 0; padding: 0.25rem 0; border: 1px solid; border-radius: 10px; background: var(--panel) }
.marks b { font-size: 1.4rem; line-height: 1.2 }
.marks small { color: inherit; font-size: 0.75rem }
.marks.whole { gap: 0.2rem 0.5rem }
.marks.whole li { padding: 0; border-radius: 8px }
.marks.whole b { font-size: 1rem; line-height: 1.05 }
.marks.whole small { line-height: 1.1 }
.mark-right { color: var(--green) }
.mark-misplaced { color: var(--amber) }
.mark-wrong_row { color: var(--ice) }
.mark-wrong { color: var(--red) }
.mark-blank { color: #958dba }

/* For the first moment, the arrow is the only thing that changes. */
.late { animation: arrive 400ms 700ms backwards }

@keyframes arrive { from { opacity: 0 } }

@media (hover: none) {
  .keys { display: none }
}

/* A wide screen has less height for twelve marks, so each goes on one line. */
@media (min-width: 561px) and (min-height: 481px) {
  .marks.whole { grid-template-columns: repeat(4, 7rem) }
  .marks.whole li { grid-template-columns: 2rem auto; align-items: center; padding: 0.25rem 0 }
  .marks.whole small { text-align: start }
}

@media (max-width: 560px) {
  .stage { grid-template-rows: 3.25rem minmax(0, min(36rem, 98vw)) 16.5rem; padding: 0 0.6rem }
  header { gap: 0.25rem }
  header button { padding-inline: 0.3rem; font-size: 0.875rem }
  .lamps { grid-template-columns: repeat(12, auto); gap: 3px }
  .lamps i { width: 5px; height: 5px }
}

/* A phone on its side has the sign and the keypad next to each other. */
@media (max-height: 480px) and (min-width: 561px) {
  .stage { grid-template: 2.5rem minmax(0, 1fr) / 2fr 3fr; column-gap: 1rem; min-height: 0; padding-bottom: 0.5rem }
  header { grid-column: span 2 }
  .panel { align-content: center; padding-top: 0 }
}
