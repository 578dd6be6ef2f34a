// The first screen, which says what's about to happen.
import ./balance { Rounds, round_size }
import ./letters { spell }
import ./motel_sign { Arrow, LitLetter, MotelSign, Socket }
import ./row_line { RowLine }
import ./saving
import ./session
import ./sign { Row, column_count, place_of, sign_of }

const invitation = sign_of(spell("READ THIS FAST"))

pub view Welcome() {
  <main class="welcome">
    <section class="pitch">
      <h1>"Before the " <em>"Neon"</em> " Fades"</h1>
      <p class="lead">
        "For a moment after a sign goes out, you can still read it in your head. "
        "Find out how much is there, and how fast it drains away."
      </p>
      <ol class="steps">
        <li><strong>"Twelve letters flash"</strong> " for a tenth of a second."</li>
        <li><strong>"An arrow picks a row,"</strong> " but only once the sign is dark."</li>
        <li><strong>"Type that row"</strong> " from what lingers."</li>
      </ol>
      if saving.run.has_begun() { <ComeBack/> } else { <CheckIn/> }
      <small>"Each sign is one bright flash. Your answers stay in this browser."</small>
    </section>
    <div class="roadside"><Invitation/></div>
  </main>
}

table Stay | label: Str     | rounds: Rounds | minutes: Int {
  short    | "Pit stop"     | 1              | 2
  usual    | "One night"    | 2              | 4
  long     | "Long weekend" | 4              | 8
}

view CheckIn() {
  var chosen = Stay.usual

  <fieldset class="stays">
    <legend class="sr-only">"Length of stay"</legend>
    for stay in Stay.all {
      <label>
        <input
          type="radio"
          name="stay"
          aria-label={stay.label}
          checked={@chosen == stay}
          on.change={@chosen = stay}
        />
        <strong>{stay.label}</strong>
        <small>"{stay.rounds * round_size} signs, {stay.minutes} min"</small>
      </label>
    }
  </fieldset>
  if saving.is_run_unreadable {
    <p class="unreadable" role="alert">
      "Your saved run couldn't be read. Checking in will replace it."
    </p>
  }
  <div class="row">
    <button class="primary" on.click={session.start(@chosen.rounds)}>"Check in"</button>
  </div>
}

view ComeBack() {
  <p>"Welcome back. You've read {saving.run.trials.size} of {saving.run.length()} signs."</p>
  if saving.findings is some(findings) { <RowLine findings={findings}/> }
  <div class="row">
    if not saving.run.is_complete() {
      <button class="primary" on.click={session.press_on(:one_row)}>"Carry on"</button>
    }
    if saving.findings is not none {
      <button class.primary={saving.run.is_complete()} on.click={session.see_results()}>
        "See your results"
      </button>
    }
    <button on.click={session.start_over()}>"Start over"</button>
  </div>
}

view Invitation() {
  <MotelSign label="A neon motel sign that says: read this fast">
    for row in Row.all {
      for column in 0..column_count {
        <Socket row={row} column={column}>
          // Five shares no factor with twelve, so this gives each letter a turn of its own.
          <g class="draining" style.animation-delay="{place_of(row, column) * 5 % 12 * 110}ms">
            <LitLetter letter={invitation.at(row, column)}/>
          </g>
        </Socket>
      }
    }
    <g class="beckoning"><Arrow row={:middle}/></g>
  </MotelSign>
}
