import widgets/dialog
import ./scenery { Scenery }
import ./session
import ./stage { Stage }
import ./welcome { Welcome }

view Page() {
  <div class="night dark">
    <Scenery is_dimmed={session.screen != :welcome}/>
    match session.screen {
      :welcome => <Welcome/>
      :stage => <Stage/>
      :results => <main class="flow"><h1>"That's every sign"</h1></main>
    }
    <dialog.ConfirmDialog/>
  </div>
}
