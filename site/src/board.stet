// What's lit on the sign in each phase of a trial.
import ./draft { Draft }
import ./motel_sign { Arrow, Cross, LitLetter, MotelSign, Socket }
import ./scoring { Answer, mark }
import ./session
import ./sign { Row, Sign, column_count }

pub view Board() {
  <MotelSign label="The motel sign" is_dimmed={session.is_mid_trial}>
    match session.phase {
      :ready | :settling | :dark | :spoiled(_) => <Cross/>
      :lit(sign) => { <Cross/><Flash sign={sign}/> }
      :pointing(row) => <Arrow row={row}/>
      :asking(_, row) => {
        <Arrow row={row}/><Typed row={row} draft={session.draft}/>
      }
      :marked(sign, row, answer) => {
        <Arrow row={row}/><Revealed sign={sign} asked={row} answer={answer}/>
      }
    }
  </MotelSign>
}

view Flash(sign: Sign) {
  <g class="flash">
    for row in Row.all {
      for column in 0..column_count {
        <Socket row={row} column={column}><LitLetter letter={sign.at(row, column)}/></Socket>
      }
    }
  </g>
}

view Typed(row: Row, draft: Draft) {
  <g class="typed">
    for column in 0..column_count {
      <Socket row={row} column={column}>
        <path class="slot" class.current={column == draft.cursor} d="M0 106H60"/>
        if draft.answer.slots[column] is some(letter) { <LitLetter letter={letter} gas={:amber}/> }
      </Socket>
    }
  </g>
}

view Revealed(sign: Sign, asked: Row, answer: Answer) {
  for row in Row.all {
    <g class="revealed" class.asked={row == asked}>
      for column in 0..column_count {
        is_right = row == asked and mark(sign, row, answer, column) == :right
        <Socket row={row} column={column}>
          <LitLetter letter={sign.at(row, column)} gas={if is_right { :green } else { :ice }}/>
        </Socket>
      }
    </g>
  }
}
