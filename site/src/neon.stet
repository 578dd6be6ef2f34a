// Lit glass. The glow is a few strokes on top of each other, since a blur filter can take longer
// to paint than a frame lasts, and the flash has to be on time.
import ./letters { letter_width, outline, spell }

pub type Gas = ice | pink | amber | green | red

pub view Neon(path: Str, gas: Gas) {
  <g class="neon gas-{gas.name}">
    <path class="haze" d={path}/>
    <path class="halo" d={path}/>
    <path class="glass" d={path}/>
    <path class="core" d={path}/>
  </g>
}

// Draws a word with its middle at x and its top at y.
pub view NeonWord(word: Str, gas: Gas, x: F64, y: F64, scale: F64) {
  pitch = 94
  letters = spell(word)
  width = F64((letters.size - 1) * pitch + letter_width) * scale

  <g transform="translate({x - width / 2.0} {y}) scale({scale})">
    for i, letter in letters key i {
      <g transform="translate({i * pitch} 0)"><Neon path={outline(letter.tubes)} gas={gas}/></g>
    }
  </g>
}
