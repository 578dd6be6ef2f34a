// Keys for a finger or a mouse. A phone's own keyboard would slide over the sign.
import icons { Icon }
import ./answering
import ./draft { Key }
import ./letters { consonants, outline }

pub view Keypad() {
  var has_arrived = false

  // The keypad comes late, so that its letters can't be mixed up with the ones that are fading.
  // Until then it's hidden, and not just see-through, so that it takes no taps.
  task arrive {
    await sleep(700ms)
    @has_arrived = true
  }

  <div class="keypad" class.arrived={@has_arrived} role="group" aria-label="Keypad">
    <div class="letters">
      for letter in consonants {
        <button class="plain" aria-label={letter.capital()} on.click={tap(:letter(letter))}>
          <svg viewBox="-8 -8 76 106" aria-hidden="true"><path d={outline(letter.tubes)}/></svg>
        </button>
      }
    </div>
    <div class="actions">
      <button on.click={tap(:gap)}>"Gap" <kbd aria-hidden="true">"Space"</kbd></button>
      <button aria-label="Erase" on.click={tap(:erase)}><Icon name={icons.delete}/></button>
      <button class="primary" on.click={answering.submit()}>
        if answering.draft.is_untouched() { "I saw nothing" } else { "Check" }
      </button>
    </div>
  </div>
}

// The focus goes back to the stage, so that Enter checks the row and doesn't press this key again.
pub fn tap(key: Key) {
  answering.press(key)
  Window.focus("stage")
}
