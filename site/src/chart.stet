// Letters available against the arrow's delay.
import ./estimate { Amount, Estimate, in_letters, one_letter, all_letters }
import ./fade { Elapsed, Fade, last_ms }
import ./findings { Findings }
import ./timing { Delay }

const left = 40.0
const right = 540.0
const top = 40.0
const bottom = 340.0

fn x_of(ms: Elapsed) -> F64 { left + (right - left) * F64(ms) / F64(last_ms) }

fn y_of(amount: F64) -> F64 {
  bottom - (bottom - top) * amount.clamp(0.0, F64(all_letters)) / F64(all_letters)
}

fn line_of(fade: Fade) -> Text {
  corners = Delay.all.map(delay => "L{x_of(delay.ms)} {y_of(F64(fade.at(delay.ms)))}")
  "M{left} {y_of(F64(fade.at(0)))}{corners.join("")}"
}

fn describe(findings: Findings, span: Amount?) -> Text {
  points = findings.estimates.map(found => "{in_letters(found.available)} at {found.delay.ms} ms")
  available = "Letters available: {points.join(", ")}"
  named = span else return available
  "{available}. Span: {in_letters(named)}"
}

pub view Chart(findings: Findings, span: Amount?, playhead: Elapsed) {
  <svg class="chart" viewBox="0 -24 570 422" role="img" aria-label={describe(findings, span)}>
    <linearGradient id="afterglow" x1="0" y1="0" x2="0" y2="1">
      <stop offset="0" stop-color="#ff4fa3" stop-opacity="0.3"/>
      <stop offset="1" stop-color="#ff4fa3" stop-opacity="0"/>
    </linearGradient>
    <Axes/>
    <path d="{line_of(findings.fade)}V{bottom}H{left}Z" fill="url(#afterglow)"/>
    <path class="glow" d={line_of(findings.fade)}/>
    <path class="fade" d={line_of(findings.fade)}/>
    <path class="playhead" d="M{x_of(playhead)} {top}V{bottom}"/>
    if span is some(named) { <SpanLine span={named} fade={findings.fade}/> }
    for found in findings.estimates key found.delay { <Point found={found} fade={findings.fade}/> }
  </svg>
}

view Axes() {
  for letters in [0, 3, 6, 9, 12] {
    y = y_of(F64(letters * one_letter))
    <path class="grid" d="M{left} {y}H{right}"/>
    <text x={left - 10.0} y={y + 5.0} text-anchor="end">"{letters}"</text>
  }
  for delay in Delay.all {
    <text x={x_of(delay.ms)} y={bottom + 24.0} text-anchor="middle">"{delay.ms}"</text>
  }

  // This is high enough to clear the label of a dot at twelve letters.
  <text x="12" y="-2">"Letters available"</text>
  <text x={(left + right) / 2.0} y={bottom + 50.0} text-anchor="middle">
    "Milliseconds since the sign went dark"
  </text>
}

// No other label reaches this stretch between the last two dots, whatever their heights.
const span_label_ms = 750

view SpanLine(span: Amount, fade: Fade) {
  y = y_of(F64(span))
  is_below = span < fade.at(span_label_ms) and span > one_letter

  <g class="span">
    <path d="M{left} {y}H{right}"/>
    <text
      x={x_of(span_label_ms)}
      y={y + (if is_below { 22.0 } else { -10.0 })}
      text-anchor="middle"
    >
      "Span {in_letters(span)}"
    </text>
  </g>
}

view Point(found: Estimate, fade: Fade) {
  (x, amount, error) = (x_of(found.delay.ms), F64(found.available), found.sample().error())
  is_last = found.delay == :long

  // The label goes on the side that's away from the line.
  label_y = y_of(amount)
    + (if found.available < fade.at(found.delay.ms) and found.available > one_letter {
      22.0
    } else {
      -10.0
    })

  <g class="point">
    <path d="M{x} {y_of(amount + error)}V{y_of(amount - error)}"/>
    <circle cx={x} cy={y_of(amount)} r="6"/>
    <text
      x={if is_last { x - 10.0 } else { x + 10.0 }}
      y={label_y}
      text-anchor={if is_last { "end" } else { "start" }}
    >
      {in_letters(found.available)}
    </text>
  </g>
}
