// Takes the player's answer to the sign that this page is asking about.
import ./draft { Draft, Key }
import ./other_tabs { follow_other_tab }
import ./saving { change_run }
import ./session
import ./showing
import ./sign { Cue }
import ./trial { Question, Trial, WholeTrial }

pub var draft = Draft(:whole)

// The run's waiting question, if it's about the sign that this page flashed and is asking about.
pub live own_glimpse = if showing.phase is :asking(sign, cue)
    and saving.run.waiting_for(cue) is some(glimpse)
    and glimpse.sign == sign {
  some(glimpse)
} else {
  none
}

pub fn begin(cue: Cue) { @draft = Draft(cue) }

pub fn press(key: Key) {
  if showing.phase is :asking(_, _) { @draft.press(key) }
}

pub fn submit() {
  :asking(sign, cue) = showing.phase else return
  answers = @draft.answers
  if session.kind is not :warm_up(_) {
    glimpse = @own_glimpse else return follow_other_tab()
    is_kept = change_run(it => match cue {
      :row(row) =>
        it.record(Trial { question: Question { glimpse, row }, answer: answers[Int(row)] })
      :whole => it.record_whole(WholeTrial { glimpse, answers })
    })

    if not is_kept { return follow_other_tab() }
  }

  showing.show_marks(sign, cue, answers)
}
