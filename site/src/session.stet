// What the player is in the middle of, and everything that moves it on.
import random { Rng }
import widgets/dialog
import ./draft { Draft, Key }
import ./frames { frame_nearest, next_frame, settle, time_drawing, watch_drawing, watch_frame }
import ./run { Question, Rounds, Run, Trial }
import ./saving { change_run, restart_run }
import ./scoring { Answers }
import ./sign { Cue, Row, Sign, deal, row_count }
import ./timing { Change, Delay, Fault, Frames, Glimpse, flash_ms, judge, measure }
import ./viewport { Viewport }
import ./warm_up { Lesson }
import ./whole { WholeTrial, whole_delay }

pub type Screen = welcome | stage | results

// The kind of sign that this page is reading. Another tab may be reading another kind.
pub type Kind = warm_up(Lesson) | one_row | whole

// No phase before `pointing` has a row in it, so there's nothing for a view to give away.
pub type Phase =
  | ready
  | settling
  | lit(Sign)
  | dark
  | pointing(Cue)
  | asking(Sign, Cue)
  | marked(Sign, Cue, Answers)
  | spoiled(Fault)

pub var screen = Screen.welcome
pub var kind = Kind.one_row
pub var phase = Phase.ready
pub var draft = Draft(:whole)

// A screen that mistimes several showings in a row needs some advice.
pub var spoiled_in_a_row = 0

pub live is_watching = @phase is :settling | :lit(_) | :dark | :pointing(_)
pub live is_mid_trial = @is_watching or @phase is :asking(_, _)

// Whether there's another sign of this page's kind to read.
pub live is_sign_owed = match @kind {
  :warm_up(_) => true
  :one_row => not saving.run.is_complete()
  :whole => saving.run.owes_whole_sign()
}

// The run's waiting question, if it's about the sign that this page flashed and is asking about.
live own_glimpse = if @phase is :asking(sign, cue)
    and waiting_for(saving.run, cue) is some(glimpse)
    and glimpse.sign == sign {
  some(glimpse)
} else {
  none
}

fn waiting_for(run: Run, cue: Cue) -> Glimpse? {
  :row(row) = cue else return run.wholes.waiting
  question = try run.waiting
  if question.row == row { question.glimpse } else { none }
}

fn fresh_rng() -> Rng {
  claim any Random.bytes(count) returned seed {
    count == 8 and identical(result, random.new(seed.load_le64(0)))
  }

  random.new(Random.bytes(8).load_le64(0))
}

pub fn start(rounds: Rounds) {
  (known, was_warned) = (saving.run, saving.is_run_unreadable)

  // A tab that's fallen behind hasn't yet said that checking in would replace a run.
  saving.catch_up()
  if saving.is_run_unreadable and not was_warned { return }
  if restart_run(rounds, known) { switch_to(:warm_up(:slow)) }
}

pub fn end_warm_up() { switch_to(:one_row) }

pub fn extend() {
  change_run(it => it.extend())
  press_on(:one_row)
}

pub action start_over() {
  skip if running

  // If another tab reads more signs while this is asking, it asks again.
  loop {
    known = copy saving.run
    detail = "This forgets the {signs_read(known)} that you've read."
    is_sure = await dialog.confirm(
      "Start over?",
      detail: detail,
      accept: "Forget them",
      is_destructive: true,
    )
    if not is_sure { return }
    if restart_run(1, known) { return leave() }
    follow_other_tab()
  }
}

fn signs_read(run: Run) -> Text {
  signs = run.trials.size.with_noun("sign", "signs")
  if run.wholes.trials.is_empty() { return signs }
  "{signs} and {run.wholes.trials.size.with_noun("whole sign", "whole signs")}"
}

pub fn follow_other_tab() {
  if @screen == :welcome or @own_glimpse is not none { return }
  if @screen == :results and saving.findings is not none { return }
  if not saving.run.has_begun() { return leave() }
  if @kind is :warm_up(_) { return end_warm_up() }
  has_lost_question = @phase is :asking(_, _) | :spoiled(:interrupted)
  resume()
  if has_lost_question { @phase = :spoiled(:interrupted) }
}

fn switch_to(kind: Kind) {
  @kind = kind
  resume()
}

// Goes to wherever this page's kind of sign has got to.
fn resume() {
  show_sign.stop()

  // With neither, this page was reading the whole signs of a run that's since been forgotten.
  @screen = if @is_sign_owed {
    :stage
  } else if saving.findings is not none {
    :results
  } else {
    :welcome
  }

  @phase = :ready
}

// Takes the run up in this page. A question that's waiting was flashed on another, or before a
// reload, so it's left out, whichever kind it is.
pub fn press_on(kind: Kind) {
  was_waiting = change_run(it => it.interrupt())
  switch_to(kind)
  if was_waiting { @phase = :spoiled(:interrupted) }
}

pub fn see_results() { @screen = :results }

pub fn leave() {
  show_sign.stop()
  @phase = :ready
  @screen = :welcome
}

// Moves on from a phase that's waiting for the player to be ready.
pub fn carry_on() {
  if @is_mid_trial { return }
  if @kind is :warm_up(lesson) {
    if @phase is not :marked(_, _, _) { return show_sign() }
    if lesson.next() is some(next) { switch_to(:warm_up(next)) } else { end_warm_up() }
  } else if not @is_sign_owed {
    resume()
  } else {
    press_on(@kind)
    if @screen == :stage and @phase == :ready { show_sign() }
  }
}

action show_sign() {
  skip if running

  var rng = fresh_rng()
  sign = deal(edit rng)
  {
    match @kind {
      :warm_up(lesson) => await show_warm_up(sign, lesson)
      :one_row => {
        delay = saving.run.pick_delay(edit rng) else panic("carry_on saw that a trial is owed")
        await show_one_row(sign, delay)
      }
      :whole => await show_whole(sign)
    }
  } catch fault {
    spoil(fault)
  }
}

// Each of these three fails with the `Fault` that spoils its sign, as soon as there is one.
fn show_warm_up(sign: Sign, lesson: Lesson) {
  _ = await flash(sign, lesson.flash_ms, :instant)
  show_warm_up_arrow(sign)
}

fn show_one_row(sign: Sign, delay: Delay) {
  frames = await flash_on_time(sign, delay)
  row = show_arrow(delay) else return resume()
  save_and_ask(await judge_with_arrow(sign, delay, frames), :row(row))
}

fn show_whole(sign: Sign) {
  frames = await flash_on_time(sign, whole_delay)
  show_all_arrows()
  save_and_ask(await judge_with_arrow(sign, whole_delay, frames), :whole)
}

fn flash_on_time(sign: Sign, delay: Delay) -> Frames {
  frames = await flash(sign, flash_ms, delay)
  if judge(sign, delay, measure(frames, delay)) is :spoiled(fault) { fail fault }
  frames
}

// The arrow itself may be slow to draw, so the sign is judged again once that's known.
fn judge_with_arrow(sign: Sign, delay: Delay, frames: Frames) -> Glimpse {
  timed = await time_arrow(frames)
  match judge(sign, delay, measure(timed, delay)) {
    :clean(glimpse) => glimpse
    :spoiled(fault) => fail fault
  }
}

fn show_warm_up_arrow(sign: Sign) {
  claim never uses Window.next_frame
  claim before ask(asked, cue) {
    asked == sign and cue is :row(row) and Random.below(3) returned Int(row)
  }

  ask(sign, :row(Row.all[Random.below(row_count)]))
}

// The row is chosen only now, in the frame that shows it. Saving it and building the keypad would
// make that frame late, so they wait for the next.
fn show_arrow(delay: Delay) -> Row? {
  claim never uses Window.next_frame
  claim never uses Storage
  claim draw_row.calls.size == 1 and draw_row(delay: delay) returned result

  row = try draw_row(saving.run, delay)
  @phase = :pointing(:row(row))
  row
}

fn show_all_arrows() {
  claim never uses Window.next_frame
  claim never uses Storage

  @phase = :pointing(:whole)
}

fn time_arrow(frames: Frames) -> Frames {
  claim time_drawing returned result.arrow and next_frame returned result.after_arrow
  claim result == Frames { ..frames, arrow: result.arrow, after_arrow: result.after_arrow }

  arrow = await time_drawing()
  after_arrow = await next_frame()
  Frames { ..frames, arrow, after_arrow }
}

fn save_and_ask(glimpse: Glimpse, cue: Cue) {
  is_saved = change_run(it => match cue {
    :row(row) => it.ask(Question { glimpse, row })
    :whole => it.ask_whole(glimpse)
  })

  if not is_saved { return resume() }
  ask(glimpse.sign, cue)
}

// A row gets new random numbers, so the ones that dealt the letters can't foretell it.
fn draw_row(run: Run, delay: Delay) -> Row? {
  claim Run.pick_row.calls.size == 1 and Run.pick_row(run, delay) returned result
  claim before Run.pick_row(_, _, rng) {
    any fresh_rng returned fresh { identical(fresh, rng) }
  }

  var rng = fresh_rng()
  run.pick_row(delay, edit rng)
}

// Lights the sign, puts it out, and returns in the frame that the arrow belongs in. The arrow's
// times are those of one that took no time to draw. It fails as soon as part of the sign is off the
// screen.
fn flash(sign: Sign, length_ms: Int, delay: Delay) -> Frames {
  claim never uses Random
  claim never uses Storage

  // Once the player has settled, each wait ends in a look at where the sign is.
  claim never uses next_frame except [settle, watch_frame]
  claim never uses time_drawing except [watch_drawing]
  claim succeeds == every Viewport.shows_rows returned is_in_view { is_in_view }

  @phase = :settling
  frame_length = await settle()

  first = await watch_frame()
  @phase = :lit(sign)
  lit = await watch_drawing()
  after_lit = await watch_frame()

  last = await frame_nearest(first.began + length_ms, after_lit, frame_length)
  @phase = :dark
  dark = await watch_drawing()
  after_dark = await watch_frame()

  due = await frame_nearest(last.began + delay.ms, after_dark, frame_length)
  arrow = Change { made: due.ran, drawn: due.ran }
  Frames { usual_length: frame_length, lit, after_lit, dark, after_dark, arrow, after_arrow: due }
}

fn ask(sign: Sign, cue: Cue) {
  @phase = :asking(sign, cue)
  @draft = Draft(cue)
  @spoiled_in_a_row = 0
}

fn spoil(fault: Fault) {
  match @kind {
    :warm_up(_) => {}
    :one_row => change_run(it => it.leave_out())
    :whole => change_run(it => it.leave_out_whole())
  }

  @phase = :spoiled(fault)
  if fault is not (:looked_away | :off_screen) { @spoiled_in_a_row += 1 }
}

// A hidden tab gets no frames, and would otherwise flash its sign the moment that it came back.
task notice_looking_away {
  loop {
    await Window.wait_for(["visibilitychange"])
    if @is_watching {
      show_sign.stop()
      spoil(:looked_away)
    }
  }
}

pub fn press(key: Key) {
  if @phase is :asking(_, _) { @draft.press(key) }
}

pub fn submit() {
  :asking(sign, cue) = @phase else return
  answers = @draft.answers
  if @kind is not :warm_up(_) {
    glimpse = @own_glimpse else return follow_other_tab()
    is_kept = change_run(it => match cue {
      :row(row) =>
        it.record(Trial { question: Question { glimpse, row }, answer: answers[Int(row)] })
      :whole => it.record_whole(WholeTrial { glimpse, answers })
    })

    if not is_kept { return follow_other_tab() }
  }

  @phase = :marked(sign, cue, answers)
}
