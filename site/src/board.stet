// What's lit on the sign in each phase of a trial.
import ./answering
import ./draft { Draft }
import ./keypad { tap }
import ./motel_sign { Arrow, Cross, LitLetter, MotelSign, RowsBox, Socket }
import ./scoring { Answers, mark }
import ./showing
import ./sign { Cue, Row, Sign, column_count, place_of }

pub view Board() {
  <MotelSign label="The motel sign" is_dimmed={showing.is_mid_trial}>
    <RowsBox/>
    match showing.phase {
      :ready | :settling | :dark | :spoiled(_) => <Cross/>
      :lit(sign) => { <Cross/><Flash sign={sign}/> }
      :pointing(cue) => <Arrows cue={cue}/>
      :asking(_, cue) => {
        <Arrows cue={cue}/><Typed draft={answering.draft}/>
      }
      :marked(sign, cue, answers) => {
        <Arrows cue={cue}/><Revealed sign={sign} cue={cue} answers={answers}/>
      }
    }
  </MotelSign>
}

view Arrows(cue: Cue) {
  for row in cue.rows() { <Arrow row={row}/> }
}

view Flash(sign: Sign) {
  <g class="flash">
    for row in Row.all {
      for column in 0..column_count {
        <Socket row={row} column={column}><LitLetter letter={sign.at(row, column)}/></Socket>
      }
    }
  </g>
}

view Typed(draft: Draft) {
  <g class="typed">
    for row in draft.cue.rows() {
      for column in 0..column_count {
        place = place_of(row, column)
        <Socket row={row} column={column}>
          <path class="slot" class.current={place == draft.cursor} d="M0 106H60"/>
          if draft.at(place) is some(letter) { <LitLetter letter={letter} gas={:amber}/> }

          // On a keyboard, the arrow keys do this job.
          if draft.cue == :whole {
            <rect
              class="place"
              role="presentation"
              x="-31"
              y="-24"
              width="122"
              height="146"
              on.click={tap(:place(place))}
            />
          }
        </Socket>
      }
    }
  </g>
}

view Revealed(sign: Sign, cue: Cue, answers: Answers) {
  for row in Row.all {
    is_asked = cue.rows().has(row)
    <g class="revealed" class.asked={is_asked}>
      for column in 0..column_count {
        is_right = is_asked and mark(sign, row, answers[Int(row)], column) == :right
        <Socket row={row} column={column}>
          <LitLetter letter={sign.at(row, column)} gas={if is_right { :green } else { :ice }}/>
        </Socket>
      }
    </g>
  }
}
