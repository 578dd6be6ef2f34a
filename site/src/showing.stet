// Takes one sign through its phases. It's flashed and timed, and then asked about or left out.
import random { Rng }
import ./answering
import ./deck { pick_delay, pick_row }
import ./frames { frame_nearest, next_frame, settle, time_drawing, watch_drawing, watch_frame }
import ./run { Run, whole_delay }
import ./saving { change_run }
import ./scoring { Answers }
import ./session
import ./sign { Cue, Row, Sign, deal, row_count }
import ./timing { Change, Delay, Fault, Frames, Glimpse, flash_ms, judge, measure }
import ./trial { Question }
import ./viewport { Viewport }
import ./warm_up { Lesson }

// No phase before `pointing` has a row in it, so there's nothing for a view to give away.
pub type Phase =
  | ready
  | settling
  | lit(Sign)
  | dark
  | pointing(Cue)
  | asking(Sign, Cue)
  | marked(Sign, Cue, Answers)
  | spoiled(Fault)

pub var phase = Phase.ready

// A screen that mistimes several showings in a row needs some advice.
pub var spoiled_in_a_row = 0

live is_watching = @phase is :settling | :lit(_) | :dark | :pointing(_)
pub live is_mid_trial = @is_watching or @phase is :asking(_, _)

// Drops whatever sign is showing, and gets ready for another.
pub fn reset() {
  show_sign.stop()
  @phase = :ready
}

pub fn show_interruption() { @phase = :spoiled(:interrupted) }

pub fn show_marks(sign: Sign, cue: Cue, answers: Answers) { @phase = :marked(sign, cue, answers) }

pub action show_sign() {
  skip if running

  var rng = fresh_rng()
  sign = deal(edit rng)
  {
    match session.kind {
      :warm_up(lesson) => await show_warm_up(sign, lesson)
      :one_row => {
        delay = pick_delay(saving.run, edit rng) else panic("carry_on saw that a trial is owed")
        await show_one_row(sign, delay)
      }
      :whole => await show_whole(sign)
    }
  } catch fault {
    spoil(fault)
  }
}

// Each of these three fails with the `Fault` that spoils its sign, as soon as there is one.
fn show_warm_up(sign: Sign, lesson: Lesson) {
  _ = await flash(sign, lesson.flash_ms, :instant)
  show_warm_up_arrow(sign)
}

fn show_one_row(sign: Sign, delay: Delay) {
  frames = await flash_on_time(sign, delay)
  row = show_arrow(delay) else return session.resume()
  save_and_ask(await judge_with_arrow(sign, delay, frames), :row(row))
}

fn show_whole(sign: Sign) {
  frames = await flash_on_time(sign, whole_delay)
  show_all_arrows()
  save_and_ask(await judge_with_arrow(sign, whole_delay, frames), :whole)
}

fn flash_on_time(sign: Sign, delay: Delay) -> Frames {
  frames = await flash(sign, flash_ms, delay)
  if judge(sign, delay, measure(frames, delay)) is :spoiled(fault) { fail fault }
  frames
}

// The arrow itself may be slow to draw, so the sign is judged again once that's known.
fn judge_with_arrow(sign: Sign, delay: Delay, frames: Frames) -> Glimpse {
  timed = await time_arrow(frames)
  match judge(sign, delay, measure(timed, delay)) {
    :clean(glimpse) => glimpse
    :spoiled(fault) => fail fault
  }
}

fn show_warm_up_arrow(sign: Sign) {
  claim never uses Window.next_frame
  claim before ask(asked, cue) {
    asked == sign and cue is :row(row) and Random.below(3) returned Int(row)
  }

  ask(sign, :row(Row.all[Random.below(row_count)]))
}

// The row is chosen only now, in the frame that shows it. Saving it and building the keypad would
// make that frame late, so they wait for the next.
fn show_arrow(delay: Delay) -> Row? {
  claim never uses Window.next_frame
  claim never uses Storage
  claim draw_row.calls.size == 1 and draw_row(delay: delay) returned result

  row = try draw_row(saving.run, delay)
  @phase = :pointing(:row(row))
  row
}

fn show_all_arrows() {
  claim never uses Window.next_frame
  claim never uses Storage

  @phase = :pointing(:whole)
}

fn time_arrow(frames: Frames) -> Frames {
  claim time_drawing returned result.arrow and next_frame returned result.after_arrow
  claim result == Frames { ..frames, arrow: result.arrow, after_arrow: result.after_arrow }

  arrow = await time_drawing()
  after_arrow = await next_frame()
  Frames { ..frames, arrow, after_arrow }
}

fn save_and_ask(glimpse: Glimpse, cue: Cue) {
  is_saved = change_run(it => match cue {
    :row(row) => it.ask(Question { glimpse, row })
    :whole => it.ask_whole(glimpse)
  })

  if not is_saved { return session.resume() }
  ask(glimpse.sign, cue)
}

// A row gets new random numbers, so the ones that dealt the letters can't foretell it.
fn draw_row(run: Run, delay: Delay) -> Row? {
  claim pick_row.calls.size == 1 and pick_row(run, delay) returned result
  claim before pick_row(_, _, rng) {
    any fresh_rng returned fresh { identical(fresh, rng) }
  }

  var rng = fresh_rng()
  pick_row(run, delay, edit rng)
}

fn fresh_rng() -> Rng {
  claim any Random.bytes(count) returned seed {
    count == 8 and identical(result, random.new(seed.load_le64(0)))
  }

  random.new(Random.bytes(8).load_le64(0))
}

// Lights the sign, puts it out, and returns in the frame that the arrow belongs in. The arrow's
// times are those of one that took no time to draw. It fails as soon as part of the sign is off the
// screen.
fn flash(sign: Sign, length_ms: Int, delay: Delay) -> Frames {
  claim never uses Random
  claim never uses Storage

  // Once the player has settled, each wait ends in a look at where the sign is.
  claim never uses next_frame except [settle, watch_frame]
  claim never uses time_drawing except [watch_drawing]
  claim succeeds == every Viewport.shows_rows returned is_in_view { is_in_view }

  @phase = :settling
  usual_frame_ms = await settle()

  first = await watch_frame()
  @phase = :lit(sign)
  lit = await watch_drawing()
  after_lit = await watch_frame()

  last = await frame_nearest(first.began + length_ms, after_lit, usual_frame_ms)
  @phase = :dark
  dark = await watch_drawing()
  after_dark = await watch_frame()

  due = await frame_nearest(last.began + delay.ms, after_dark, usual_frame_ms)
  arrow = Change { made: due.ran, drawn: due.ran }
  Frames { usual_frame_ms, lit, after_lit, dark, after_dark, arrow, after_arrow: due }
}

fn ask(sign: Sign, cue: Cue) {
  @phase = :asking(sign, cue)
  answering.begin(cue)
  @spoiled_in_a_row = 0
}

fn spoil(fault: Fault) {
  match session.kind {
    :warm_up(_) => {}
    :one_row => change_run(it => it.leave_out())
    :whole => change_run(it => it.leave_out_whole())
  }

  @phase = :spoiled(fault)
  if fault is not (:looked_away | :off_screen) { @spoiled_in_a_row += 1 }
}

// A hidden tab gets no frames, and would otherwise flash its sign the moment that it came back.
task notice_looking_away {
  loop {
    await Window.wait_for(["visibilitychange"])
    if @is_watching {
      show_sign.stop()
      spoil(:looked_away)
    }
  }
}
