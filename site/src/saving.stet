// The run that's kept in the browser, which every tab shares.
import storage
import ./balance { Rounds, max_rounds }
import ./findings { findings_of }
import ./other_tabs { follow_other_tab }
import ./run { Run }

// The slot calls this handler when it hears of another tab's change, but not when a save here
// brings one in.
live saved = storage.slot("run", Run(1), on.outside_change: follow_other_tab())

pub live run = @saved.value
pub live is_run_unreadable = @saved.is_unreadable
pub live findings = findings_of(@run)

// A tab that was frozen may have missed another's save.
pub fn catch_up() { @saved.read_again() }

// This and `restart_run` are the only ways to save. Both start from the newest saved run, since
// `@run` may be missing signs that were read in another tab.
pub fn change_run<R: Owned>(make_change: pure fn(edit Run) -> R) -> R {
  @saved.change(it => {
    before = copy it
    outcome = make_change(edit it)
    keeps_all =
      it.trials.starts_with(before.trials) and it.wholes.trials.starts_with(before.wholes.trials)
    if not keeps_all { panic("only a restart may forget signs") }
    outcome
  })
}

pub fn restart_run(rounds: Rounds, known: Run) -> Bool {
  // The slot saves only what differs from the run that it holds, which may be just this one. So to
  // be sure of replacing unreadable text, this goes by way of another length.
  if @is_run_unreadable {
    _ = @saved.change(it => it.restart(rounds % max_rounds + 1, known))
  }

  @saved.change(it => it.restart(rounds, known))
}
