// Plays the last sign again, losing its letters at the player's own rate.
import icons { Icon }
import ./afterimage { brightness, strongest_first }
import ./chart { Chart }
import ./estimate { Amount, in_letters, all_letters }
import ./fade { last_ms }
import ./findings { Findings }
import ./letters { outline }
import ./motel_sign { LitLetter, MotelSign, Socket }
import ./neon { Gas }
import ./sign { Row, column_count, place_of }
import ./timing { flash_ms }

table Speed | label: Str    | slowdown: F64 {
  slow      | "Slow motion" | 6.0
  real      | "Real time"   | 1.0
}

pub view Replay(findings: Findings, span: Amount?) {
  // The clock starts when the sign goes dark, so it's negative during the flash.
  var ms = -flash_ms
  var speed = Speed.slow

  live is_lit = @ms < 0
  live available = if @is_lit { all_letters } else { findings.fade.at(@ms) }
  live caption = if @is_lit {
    "The sign is lit"
  } else {
    "{in_letters(@available)} letters at {@ms} ms"
  }

  action play() {
    restart if running

    if @ms == last_ms { @ms = -flash_ms }
    var clock = F64(@ms), last_frame = await Window.next_frame()
    while @ms < last_ms {
      now = await Window.next_frame()

      // A hidden tab gets no frames, so a long gap counts as a short one.
      clock += min(now - last_frame, 100.0) / @speed.slowdown
      last_frame = now
      @ms = clock.round().to_int_clamped(-flash_ms, last_ms)
    }
  }

  fn seek(to: Int) {
    play.stop()
    @ms = to.clamp(-flash_ms, last_ms)
  }

  task play_on_arrival {
    if Window.matches_media("(prefers-reduced-motion: reduce)") { seek(0) } else { play() }
  }

  <section class="replay" aria-label="Replay">
    <figure class="sign">
      <Afterimage
        findings={findings}
        available={@available}
        gas={if @is_lit { :ice } else { :pink }}
      />
      <figcaption class="readout">{@caption}</figcaption>
    </figure>
    <div class="controls">
      <button on.click={if play.running { play.stop() } else { play() }}>
        <Icon name={if play.running { icons.pause } else { icons.play }}/>
        if play.running { "Pause" } else { "Replay" }
      </button>
      <input
        type="range"
        aria-label="Time"
        aria-valuetext={@caption}
        min={-flash_ms}
        max={last_ms}
        step="10"
        value={@ms}
        on.input={seek(value)}
      />
      <div class="segmented" role="group" aria-label="Speed">
        for choice in Speed.all {
          <button aria-pressed={choice == @speed} on.click={@speed = choice}>{choice.label}</button>
        }
      </div>
    </div>
    <figure class="plot">
      <Chart findings={findings} span={span} playhead={max(@ms, 0)}/>
      <figcaption>
        "Dots are your estimates, give or take a standard error. The sign follows the pink line, "
        "which averages out any rise. Your weakest spots go dark first."
        if span is not none {
          " The green line is your span, which is what you could name of a whole sign."
        }
      </figcaption>
    </figure>
  </section>
}

view Afterimage(findings: Findings, available: Amount, gas: Gas) {
  live order = strongest_first(findings.hits)
  live sign = findings.trials[findings.trials.size - 1].question.glimpse.sign

  <MotelSign label="Your last sign, fading as it did for you">
    <g class="afterimage">
      for row in Row.all {
        for column in 0..column_count {
          rank = @order.find(place_of(row, column)) else panic("every place has a rank")
          <Socket row={row} column={column}>
            <path class="cold" d={outline(@sign.at(row, column).tubes)}/>
            <g class="light" opacity={F64(brightness(rank, available)) / 100.0}>
              <LitLetter letter={@sign.at(row, column)} gas={gas}/>
            </g>
          </Socket>
        }
      }
    </g>
  </MotelSign>
}
