// The screen on which trials are played.
import ./answering
import ./board { Board }
import ./draft { Key }
import ./keypad { Keypad }
import ./run { whole_count }
import ./saving
import ./scoring { Answers, Mark, mark, score }
import ./session { Kind }
import ./showing
import ./sign { Cue, Sign, column_count }
import ./timing { Fault, flash_ms }
import ./warm_up { Lesson }

pub view Stage() {
  <main class="stage" id="stage" tabindex="-1" autofocus on.keydown={hear_key(event)}>
    <Progress/>
    <div class="sign"><Board/></div>
    <div class="panel">
      <div class="message" role="status"><Message/></div>
      <Controls/>
    </div>
  </main>
}

fn hear_key(event: KeyEvent) {
  if event.ctrl or event.meta or event.alt { return }

  // A button that has the focus keeps the keys that press it.
  is_press = event.key is "Enter" | " "
  if is_press and not event.target_is_self { return }
  if not is_press and Key.read(event.key) is none { return }

  // With only one row to type, Up and Down are left to scroll the page.
  if session.kind != :whole and event.key is "ArrowUp" | "ArrowDown" { return }
  event.prevent_default()
  if event.repeat { return }

  if showing.phase is not :asking(_, _) {
    if is_press { session.carry_on() }
  } else if Key.read(event.key) is some(key) {
    answering.press(key)
  } else if not answering.draft.is_untouched() {
    // An Enter that was meant for the sign before mustn't throw this one away.
    answering.submit()
  }
}

// The header has room for no more, so a longer run shows only its last lamps.
const max_lamps = 48

// This shows how far along the run is, but no count of rows or delays that could be counted down.
view Progress() {
  done = saving.run.trials.size
  length = saving.run.length()

  <header>
    <button class="ghost small" disabled={showing.is_mid_trial} on.click={session.leave()}>
      "Take a break"
    </button>
    match session.kind {
      :warm_up(lesson) => {
        <p class="count">"Warm-up {Int(lesson) + 1} of {Lesson.all.size}"</p>
        <button
          class="ghost small"
          disabled={showing.is_mid_trial}
          on.click={session.end_warm_up()}
        >
          "Skip warm-up"
        </button>
      }
      :one_row => {
        <Lamps done={done} length={length}/>
        <p class="count">"{done} of {length} read"</p>
      }
      :whole => {
        <Lamps done={saving.run.wholes.trials.size} length={whole_count} is_few/>
        <p class="count">{saving.run.wholes.progress()}</p>
      }
    }
  </header>
}

// A few lamps stand in one line, and more are set out in a grid.
view Lamps(done: Int, length: Int, is_few: Bool = false) {
  <div class="lamps" class.few={is_few} aria-hidden="true">
    for lamp in max(length - max_lamps, 0)..length { <i class.lit={lamp < done}></i> }
  </div>
}

fn tip(kind: Kind) -> Text {
  match kind {
    :warm_up(lesson) => lesson.tip
    :one_row => "These signs count. The arrow may come at once, or keep you waiting."
    :whole => "All three rows will be asked for. Type straight on, "
      + "or move with the arrow keys, or by tapping a place."
  }
}

view Message() {
  match showing.phase {
    :ready => {
      <h2>"Rest your eyes on the cross"</h2>
      <p>{tip(session.kind)}</p>
    }
    :settling | :lit(_) | :dark | :pointing(_) => {}
    :asking(_, :row(row)) => <p class="late">"Type the {row.name} row. Guesses are welcome."</p>
    :asking(_, :whole) => <p class="late">"Type all three rows. Guesses are welcome."</p>
    :marked(sign, cue, answers) => <Marks sign={sign} cue={cue} answers={answers}/>
    :spoiled(fault) => <Apology fault={fault}/>
  }
}

table mark_words(mark: Mark) -> Str {
  :right     => "right"
  :misplaced => "wrong spot"
  :wrong_row => "wrong row"
  :wrong     => "wrong"
  :blank     => "blank"
}

view Marks(sign: Sign, cue: Cue, answers: Answers) {
  points = cue.rows().sum(row => score(sign, row, answers[Int(row)]))

  <h2>"{points} of {cue.rows().size * column_count} in place"</h2>
  <ol class="marks" class.whole={cue == :whole} aria-label="What you typed">
    for row in cue.rows() {
      answer = answers[Int(row)]
      for column in 0..column_count {
        given = mark(sign, row, answer, column)
        <li class="mark-{given.name}">
          <b>{answer.slots[column]?.capital() else "–"}</b>
          " "
          <small>{mark_words(given)}</small>
        </li>
      }
    }
  </ol>
}

fn explain(fault: Fault) -> Text {
  match fault {
    :flash_too_long(ms) => "The flash ran to {ms} ms on your screen, and should last {flash_ms}."
    :flash_too_short => "Your screen was slow to light the sign."
    :arrow_mistimed => "Your screen couldn't show the arrow on time."
    :looked_away => "The page went out of sight."
    :off_screen => "Part of the sign was off the screen."
    :interrupted => "The sign was interrupted before you answered."
  }
}

view Apology(fault: Fault) {
  <h2>"That one doesn't count"</h2>
  <p>"{explain(fault)} A fresh sign will take its place."</p>

  // Pressing the offer can lead straight here.
  if session.kind == :whole and fault == :interrupted { <p>{tip(:whole)}</p> }
  if showing.spoiled_in_a_row >= 3 {
    <p class="advice">
      "This keeps happening. Try closing other tabs, or turning off battery saver."
    </p>
  }
}

view Controls() {
  match showing.phase {
    :ready => <CarryOn label="Light the sign"/>
    :settling | :lit(_) | :dark | :pointing(_) => {}
    :asking(_, _) => <Keypad/>
    :marked(_, _, _) => <CarryOn label={next_step()}/>
    :spoiled(_) => <CarryOn label="Light a fresh sign"/>
  }
}

fn next_step() -> Text {
  if session.kind is :warm_up(_) { return "Go on" }
  if session.is_sign_owed { "Next sign" } else { "See your results" }
}

view CarryOn(label: Str) {
  <button class="primary" on.click={session.carry_on()}>{label}</button>
  <small class="keys">"or press " <kbd>"Enter"</kbd></small>
}
