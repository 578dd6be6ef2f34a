// The first screen, which says what's about to happen.
import ./letters { spell }
import ./motel_sign { Arrow, LitLetter, MotelSign, Socket }
import ./session
import ./sign { Row, column_count, place_of, sign_of }

const invitation = sign_of(spell("READ THIS FAST"))

pub view Welcome() {
  <main class="welcome">
    <section class="pitch">
      <h1>"Before the " <em>"Neon"</em> " Fades"</h1>
      <p class="lead">
        "For a moment after a sign goes out, you can still read it in your head. "
        "Find out how much is there, and how fast it drains away."
      </p>
      <ol class="steps">
        <li><strong>"Twelve letters flash"</strong> " for a tenth of a second."</li>
        <li><strong>"An arrow picks a row,"</strong> " but only once the sign is dark."</li>
        <li><strong>"Type that row"</strong> " from what lingers."</li>
      </ol>
      <div class="row"><button class="primary" on.click={session.start(2)}>"Check in"</button></div>
    </section>
    <div class="roadside"><Invitation/></div>
  </main>
}

view Invitation() {
  <MotelSign label="A neon motel sign that says: read this fast">
    for row in Row.all {
      for column in 0..column_count {
        <Socket row={row} column={column}>
          // Five shares no factor with twelve, so this gives each letter a turn of its own.
          <g class="draining" style.animation-delay="{place_of(row, column) * 5 % 12 * 110}ms">
            <LitLetter letter={invitation.at(row, column)}/>
          </g>
        </Socket>
      }
    }
    <g class="beckoning"><Arrow row={:middle}/></g>
  </MotelSign>
}
