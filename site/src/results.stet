// The screen that ends a run, and that can still be seen while the run is sharpened.
import ./balance { round_size }
import ./estimate { Amount, in_letters, one_letter }
import ./findings { Findings }
import ./mixups { Mixups }
import ./replay { Replay }
import ./row_line { RowLine }
import ./run { WholeSigns }
import ./saving
import ./session
import ./sign { place_count }
import ./span { Comparison, compare }
import ./tables { DelayTable, SignTable, WholeTable }

pub view Results(findings: Findings) {
  live comparison = compare(findings, saving.run.wholes)

  <main class="results" tabindex="-1" autofocus>
    <header>
      <div class="summary">
        <p class="eyebrow">"Before the Neon Fades"</p>
        <h1>{headline("You", findings)}</h1>
        <p class="verdict">{verdict_words(findings)}</p>
        if @comparison is some(comparison) { <p class="comparison">{lead_words(comparison)}</p> }
        if not saving.run.is_complete() {
          <p class="covers">
            "These results cover your first {findings.trials.size} signs. "
            "Finish all {saving.run.length()} to sharpen them."
          </p>
        }
        if saving.run.owes_whole_sign() { <Offer wholes={saving.run.wholes}/> }
      </div>
      <Actions findings={findings} span={@comparison?.span}/>
    </header>
    <Replay findings={findings} span={@comparison?.span}/>
    <Mixups trials={findings.trials}/>
    <section class="method">
      <div>
        <h2>"How one row speaks for three"</h2>
        <p>
          "You never knew which row the arrow would pick. So if you could read three quarters of that "
          "row, you must have had about three quarters of the whole sign: nine letters of the twelve."
        </p>
        <p>
          "George Sperling devised this test in 1960. His well-practiced readers had about nine "
          "letters just after the flash, and four or five a second later. What drains away in "
          "between is now called iconic memory."
        </p>
        <p>
          "Yet asked for the whole sign, the same people could name only four or five, since the rest "
          "faded while they were naming those. That number is the span. If one row shows that you "
          "had more than your span, you saw more than you could say."
        </p>
      </div>
      <div class="figures">
        <DelayTable estimates={findings.estimates}/>
        <RowLine findings={findings}/>
      </div>
    </section>
    if @comparison is not none { <WholeSignList wholes={saving.run.wholes}/> }
    <details>
      <summary>"Every sign you read"</summary>
      <SignTable trials={findings.trials}/>
    </details>
    <p class="left-out">{left_out(findings.left_out, saving.run.wholes)}</p>
  </main>
}

view Offer(wholes: WholeSigns) {
  <div class="offer">
    <button on.click={session.press_on(:whole)}>
      if wholes.has_begun() { "Finish the whole signs" } else { "Try the whole sign" }
    </button>
    <p>
      if wholes.has_begun() { {wholes.progress()} } else { "How many of the twelve can you name?" }
    </p>
  </div>
}

view WholeSignList(wholes: WholeSigns) {
  <section class="whole-signs">
    <h2>"Your whole signs"</h2>
    <WholeTable trials={wholes.trials}/>
    <p>
      if wholes.left_out == 0 {
        "No whole sign was left out."
      } else {
        {replaced(wholes.left_out, "whole sign")}
      }
    </p>
  </section>
}

fn headline(who: Str, findings: Findings) -> Text {
  first = in_letters(findings.at(:instant).available)
  last = in_letters(findings.at(:long).available)
  "{who} had {first} letters as the sign went dark, and {last} a second later."
}

fn verdict_words(findings: Findings) -> Text {
  halfway = "Half of what faded was gone in about {(findings.fade.halfway_ms() + 5) / 10 * 10} ms."
  match findings.verdict {
    :clear_fade => halfway
    :possible_fade => "{halfway} With this few signs, though, the drop could be luck."
    :no_fade => "No fade shows between those two. More signs may bring one out."
    :nothing_read => "That's close to blind guessing, so there's no fade to measure."
  }
}

fn lead_words(comparison: Comparison) -> Text {
  (span, had) = (in_letters(comparison.span), in_letters(comparison.had))
  (:possible_lead(lead) | :clear_lead(lead)) =
    comparison.lead else return "You could name {span} letters, and had {had}. No lead shows."

  words = "You could name {span} letters, but had {had}. That's {in_letters(lead)} more than you could say."
  if comparison.lead is :clear_lead(_) {
    words
  } else {
    "{words} With this few signs, the lead could be luck."
  }
}

fn left_out(count: Int, wholes: WholeSigns) -> Text {
  if count > 0 { return replaced(count, "sign") }

  // This mustn't deny that a whole sign was left out, nor tell whether one was before all are read.
  if wholes.left_out > 0 or (wholes.has_begun() and not wholes.is_complete()) {
    return "Of the signs that asked for one row, none was left out."
  }

  "Every flash was on time, so no sign was left out."
}

fn replaced(count: Int, noun: Str) -> Text {
  were = if count == 1 { "was" } else { "were" }
  "Left out and replaced: {count.with_noun(noun, "{noun}s")} that didn't show on time, {were} partly off the screen or {were} interrupted."
}

// A result to paste to a friend, with a row of lamps for each delay.
fn postcard(findings: Findings, span: Amount?) -> Text {
  rows = findings.estimates.map(found => {
    lit = (found.available + one_letter / 2) / one_letter
    "{"●".repeat(lit)}{"○".repeat(place_count - lit)} {found.delay.ms} ms"
  })

  card = "Before the Neon Fades\n{rows.join("\n")}\n{headline("I", findings)}"
  named = span else return card
  "{card}\nAsked for the whole sign, I could name {in_letters(named)}."
}

view Actions(findings: Findings, span: Amount?) {
  var copy_label = "Copy result"

  action copy_result() {
    restart if running

    @copy_label = if await Clipboard.write(postcard(findings, span)) {
      "Copied"
    } else {
      "Couldn't copy"
    }

    await sleep(2s)
    @copy_label = "Copy result"
  }

  <div class="actions">
    if not saving.run.is_complete() {
      <button class="primary" on.click={session.press_on(:one_row)}>"Carry on"</button>
    } else if saving.run.can_extend() {
      <button class="primary" on.click={session.extend()}>
        "Sharpen it with {round_size} more signs"
      </button>
    }
    <button aria-live="polite" on.click={copy_result()}>{@copy_label}</button>
    <button on.click={session.start_over()}>"Start over"</button>
  </div>
}
