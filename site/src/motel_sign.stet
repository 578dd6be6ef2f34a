// The motel's sign, and the things that can be lit on its board.
import ./letters { Letter, letter_height, letter_width, outline }
import ./neon { Gas, Neon, NeonWord }
import ./sign { Column, Row, column_count }

const middle_x = 320
const middle_y = 385
const column_pitch = 100
const row_pitch = 120

// Letters that are close together crowd each other out at the edge of the eye.
const letter_scale = 0.82

fn row_middle(row: Row) -> Int { middle_y + (Int(row) - 1) * row_pitch }

// The children are drawn on the board. The rest of the sign is dimmed while a trial needs the dark.
pub view MotelSign(label: Str, children: view(), is_dimmed: Bool = false) {
  <svg class="motel-sign" viewBox="0 0 640 660" role="img" aria-label={label}>
    <g class="trim" class.dimmed={is_dimmed}>
      <path class="pole" d="M196 580h22v80h-22zM422 580h22v80h-22z"/>
      <Crown/>
      <rect class="plate" x="200" y="600" width="240" height="54" rx="14"/>
      <NeonWord word="VACANCY" gas={:red} x={320.0} y={613.0} scale={0.31}/>
    </g>
    <rect class="board" x="14" y="166" width="612" height="438" rx="38"/>
    <rect class="face" x="40" y="190" width="560" height="390" rx="20"/>
    <rect
      class="trim bulbs"
      class.dimmed={is_dimmed}
      x="27"
      y="178"
      width="586"
      height="414"
      rx="28"
      pathLength="640"
    />
    for row in Row.all {
      <path class="unlit" d={arrow_path(row)}/>
    }
    children()
  </svg>
}

view Crown() {
  <path class="crown" d="M62 170L34 58Q30 40 50 38L560 14Q580 13 576 33L548 170Z"/>
  <path class="crown-edge" d="M76 160L51 54L558 31L534 160"/>
  <NeonWord word="MOTEL" gas={:pink} x={304.0} y={68.0} scale={0.86}/>
  <g transform="translate(584 56) scale(.5)">
    <Neon path="M0-88L13-13L74 0L13 13L0 88L-13 13L-74 0L-13-13Z" gas={:amber}/>
  </g>
}

// There's an arrowhead at each end of a row, so that neither side of the sign draws the eye.
fn arrow_path(row: Row) -> Text {
  y = row_middle(row)
  "M66 {y - 22}l30 22l-30 22zM574 {y - 22}l-30 22l30 22z"
}

pub view Arrow(row: Row) {
  <g class="arrow" data-row={row.name}><Neon path={arrow_path(row)} gas={:amber}/></g>
}

// Moves its children to the box of one letter on the board.
pub view Socket(row: Row, column: Column, children: view()) {
  x = middle_x + (2 * column - column_count + 1) * column_pitch / 2
  corner = "{-letter_width / 2} {-letter_height / 2}"

  <g transform="translate({x} {row_middle(row)}) scale({letter_scale}) translate({corner})">
    children()
  </g>
}

pub view LitLetter(letter: Letter, gas: Gas = :ice) {
  <g class="letter" data-letter={letter.name}><Neon path={outline(letter.tubes)} gas={gas}/></g>
}

// This never shows. It's the box around the glass of the letters and the arrows, for measuring.
pub view RowsBox() {
  (top, bottom) = (row_middle(:top) - 41, row_middle(:bottom) + 42)

  <rect class="rows" x="61" y={top} width="518" height={bottom - top} fill="none"/>
}

// This is where the eyes should rest.
pub view Cross() {
  <path class="cross" d="M{middle_x - 8} {middle_y}h16M{middle_x} {middle_y - 8}v16"/>
}
