// What this page does when it finds that another tab has changed the run.
import ./answering
import ./saving
import ./session
import ./showing

pub fn follow_other_tab() {
  // The page stays as it is if what it shows still holds.
  if session.screen == :welcome or answering.own_glimpse is not none { return }
  if session.screen == :results and saving.findings is not none { return }

  if not saving.run.has_begun() { return session.leave() }
  if session.kind is :warm_up(_) { return session.end_warm_up() }
  has_lost_question = showing.phase is :asking(_, _) | :spoiled(:interrupted)
  session.resume()
  if has_lost_question { showing.show_interruption() }
}
