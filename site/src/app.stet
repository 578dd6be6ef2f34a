import widgets/dialog
import ./results { Results }
import ./scenery { Scenery }
import ./session
import ./stage { Stage }
import ./welcome { Welcome }

view Page() {
  // Screens share one address, so the browser wouldn't go back to the top by itself.
  task open_at_top {
    restart on session.screen

    Window.scroll("html", 0, 0)
  }

  <div class="night dark">
    <Scenery is_dimmed={session.screen != :welcome}/>
    match session.screen {
      :welcome => <Welcome/>
      :stage => <Stage/>
      :results => if session.findings is some(findings) { <Results findings={findings}/> }
    }
    <dialog.ConfirmDialog/>
  </div>
}
