import widgets/dialog
import ./deck
import ./results { Results }
import ./run { Run }
import ./saving
import ./scenery { Scenery }
import ./session
import ./showing
import ./stage { Stage }
import ./timing { judge, measure }
import ./viewport { BrowserViewport, Viewport }
import ./welcome { Welcome }

with Viewport = BrowserViewport {}

// Nothing before the arrow hints at the row, because there's no row until the flash and the dark
// are both over. These claims cover every handler, action and task, including any that's added
// later.
claim never uses deck.pick_row except [showing.draw_row]
claim never uses showing.draw_row except [showing.show_arrow]
claim never uses Run.ask except [showing.save_and_ask]

// A page asks only about a sign that it has just flashed itself. A flash returns only if the
// sign stayed in view.
claim never uses showing.ask except [showing.save_and_ask, showing.show_warm_up_arrow]
claim before showing.ask(sign, _) { showing.flash(sign) returned _ }
claim before showing.show_warm_up_arrow(sign) { showing.flash(sign) returned _ }

// A sign that counts gets its arrow only after its own flash, and only if that was on time.
claim before showing.show_arrow(due) {
  any showing.flash(sign, length_ms, delay) returned frames {
    delay == due and length_ms == 100 and judge(sign, delay, measure(frames, delay)) is :clean(_)
  }
}

// The question that's saved is that sign, with the row that was drawn for its delay, and only if
// its arrow too was drawn on time.
claim before showing.time_arrow(_) {
  showing.show_arrow returned some(_) or showing.show_all_arrows returned _
}

claim before Run.ask(_, question) {
  any showing.flash(sign, length_ms, delay) returned frames {
    length_ms == 100
      and showing.show_arrow(delay) returned some(question.row)
      and any showing.time_arrow(flashed) returned timed {
        flashed == frames and judge(sign, delay, measure(timed, delay)) == :clean(question.glimpse)
      }
  }
}

// So it is with a whole sign, whose three arrows are due after 50 ms.
claim never uses Run.ask_whole except [showing.save_and_ask]

claim before showing.show_all_arrows() {
  any showing.flash(sign, length_ms, delay) returned frames {
    delay == :instant
      and length_ms == 100
      and judge(sign, delay, measure(frames, delay)) is :clean(_)
  }
}

claim before Run.ask_whole(_, glimpse) {
  any showing.flash(sign, length_ms, delay) returned frames {
    length_ms == 100
      and showing.show_all_arrows returned _
      and any showing.time_arrow(flashed) returned timed {
        flashed == frames and judge(sign, delay, measure(timed, delay)) == :clean(glimpse)
      }
  }
}

// Only `restart` can put a new run in the place of the saved one, and it looks at that first.
claim never uses Run.new except [Run.restart, saving.saved]

// Nor can a tab that's fallen behind save its own copy over a newer one.
claim never uses Storage.set except [saving.change_run, saving.restart_run]

view Page() {
  // Screens share one address, so the browser wouldn't go back to the top by itself.
  task open_at_top {
    restart on session.screen

    Window.scroll("html", 0, 0)
  }

  <div class="night dark">
    <Scenery is_dimmed={session.screen != :welcome}/>
    match session.screen {
      :welcome => <Welcome/>
      :stage => <Stage/>
      :results => if saving.findings is some(findings) { <Results findings={findings}/> }
    }
    <dialog.ConfirmDialog/>
  </div>
}
