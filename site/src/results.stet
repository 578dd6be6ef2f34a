// The screen that ends a run.
import ./estimate { in_letters }
import ./findings { Findings }
import ./mixups { Mixups }
import ./replay { Replay }
import ./run { round_size }
import ./session
import ./tables { DelayTable }

pub view Results(findings: Findings) {
  <main class="results" tabindex="-1" autofocus>
    <header>
      <p class="eyebrow">"Before the Neon Fades"</p>
      <h1>{headline(findings)}</h1>
      <p class="verdict">{verdict(findings)}</p>
    </header>
    <Replay findings={findings}/>
    <Mixups trials={findings.trials}/>
    <section class="method">
      <div>
        <h2>"How one row speaks for three"</h2>
        <p>
          "You never knew which row the arrow would pick. So if you could read three quarters of that "
          "row, you must have had about three quarters of the whole sign: nine letters of the twelve."
        </p>
        <p>
          "George Sperling devised this test in 1960. His well-practiced readers had about nine "
          "letters just after the flash, and four or five a second later. What drains away in "
          "between is now called iconic memory."
        </p>
      </div>
      <DelayTable estimates={findings.estimates}/>
    </section>
    <Actions/>
  </main>
}

fn headline(findings: Findings) -> Text {
  first = in_letters(findings.at(:instant).available)
  last = in_letters(findings.at(:long).available)
  "You had {first} letters as the sign went dark, and {last} a second later."
}

fn verdict(findings: Findings) -> Text {
  halfway = "Half of what faded was gone in about {(findings.fade.halfway_ms() + 5) / 10 * 10} ms."
  match findings.trend {
    :clear_fade => halfway
    :possible_fade => "{halfway} With this few signs, though, the drop could be luck."
    :no_fade => "No fade shows between those two. More signs may bring one out."
    :nothing_read => "That's close to blind guessing, so there's no fade to measure."
  }
}

view Actions() {
  <div class="actions row">
    if session.run.can_extend() {
      <button class="primary" on.click={session.extend()}>
        "Sharpen it with {round_size} more signs"
      </button>
    }
    <button on.click={session.start_over()}>"Start over"</button>
  </div>
}
