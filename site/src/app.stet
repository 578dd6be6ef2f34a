import widgets/dialog
import ./results { Results }
import ./scenery { Scenery }
import ./session
import ./stage { Stage }
import ./welcome { Welcome }

view Page() {
  <div class="night dark">
    <Scenery is_dimmed={session.screen != :welcome}/>
    match session.screen {
      :welcome => <Welcome/>
      :stage => <Stage/>
      :results => if session.findings is some(findings) { <Results findings={findings}/> }
    }
    <dialog.ConfirmDialog/>
  </div>
}
