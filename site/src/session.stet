// Which screen is up and which kind of sign is being read, and the buttons that change those.
import widgets/dialog
import ./balance { Rounds }
import ./other_tabs { follow_other_tab }
import ./run { Run }
import ./saving { change_run, restart_run }
import ./showing
import ./warm_up { Lesson }

pub type Screen = welcome | stage | results

// The kind of sign that this page is reading. Another tab may be reading another kind.
pub type Kind = warm_up(Lesson) | one_row | whole

pub var screen = Screen.welcome
pub var kind = Kind.one_row

// Whether there's another sign of this page's kind to read.
pub live is_sign_owed = match @kind {
  :warm_up(_) => true
  :one_row => not saving.run.is_complete()
  :whole => saving.run.owes_whole_sign()
}

pub fn start(rounds: Rounds) {
  (known, was_warned) = (saving.run, saving.is_run_unreadable)

  // A tab that's fallen behind hasn't yet said that checking in would replace a run.
  saving.catch_up()
  if saving.is_run_unreadable and not was_warned { return }
  if restart_run(rounds, known) { switch_to(:warm_up(:slow)) }
}

pub fn end_warm_up() { switch_to(:one_row) }

pub fn extend() {
  change_run(it => it.extend())
  press_on(:one_row)
}

pub action start_over() {
  skip if running

  // If another tab reads more signs while this is asking, it asks again.
  loop {
    known = copy saving.run
    detail = "This forgets the {signs_read(known)} that you've read."
    is_sure = await dialog.confirm(
      "Start over?",
      detail: detail,
      accept: "Forget them",
      is_destructive: true,
    )
    if not is_sure { return }
    if restart_run(1, known) { return leave() }
    follow_other_tab()
  }
}

fn signs_read(run: Run) -> Text {
  signs = run.trials.size.with_noun("sign", "signs")
  if run.wholes.trials.is_empty() { return signs }
  "{signs} and {run.wholes.trials.size.with_noun("whole sign", "whole signs")}"
}

fn switch_to(kind: Kind) {
  @kind = kind
  resume()
}

// Goes to wherever this page's kind of sign has got to.
pub fn resume() {
  showing.reset()

  // With neither, this page was reading the whole signs of a run that's since been forgotten.
  @screen = if @is_sign_owed {
    :stage
  } else if saving.findings is not none {
    :results
  } else {
    :welcome
  }
}

// Takes the run up in this page. A question that's waiting was flashed on another, or before a
// reload, so it's left out, whichever kind it is.
pub fn press_on(kind: Kind) {
  was_waiting = change_run(it => it.interrupt())
  switch_to(kind)
  if was_waiting { showing.show_interruption() }
}

pub fn see_results() { @screen = :results }

pub fn leave() {
  showing.reset()
  @screen = :welcome
}

// Moves on from a phase that's waiting for the player to be ready.
pub fn carry_on() {
  if showing.is_mid_trial { return }
  if @kind is :warm_up(lesson) {
    if showing.phase is not :marked(_, _, _) { return showing.show_sign() }
    if lesson.next() is some(next) { switch_to(:warm_up(next)) } else { end_warm_up() }
  } else if not @is_sign_owed {
    resume()
  } else {
    press_on(@kind)
    if @screen == :stage and showing.phase == :ready { showing.show_sign() }
  }
}
