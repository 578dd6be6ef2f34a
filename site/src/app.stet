import ./scenery { Scenery }
import ./welcome { Welcome }

view Page() {
  <div class="night dark">
    <Scenery/>
    <Welcome/>
  </div>
}
