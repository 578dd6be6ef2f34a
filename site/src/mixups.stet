// The list of tube shapes that the player confused.
import ./confusions { Confusion, confusions }
import ./letters { Letter, outline }
import ./neon { Neon }
import ./trial { Trial }
import ./tally { count_marks }

const shown_at_first = 8

pub view Mixups(trials: List<Trial>) {
  var shows_all = false

  live pairs = confusions(trials)
  live listed = if @shows_all { @pairs.size } else { min(@pairs.size, shown_at_first) }

  <section class="mixups">
    <h2>"Tubes that got crossed"</h2>
    <p class="tally">{tally_words(trials)}</p>
    if @pairs.is_empty() {
      <p class="none">"You never took one shape for another."</p>
    } else {
      <p>
        "Tubes that both letters have are " <b class="shared">"blue"</b>
        ", and those that tell them apart are " <b class="differing">"amber"</b> ". "
        "A pair that turns up only once may be just a guess."
      </p>
      <ul>
        for pair in @pairs[..@listed] key (pair.first, pair.second) { <Pair pair={pair}/> }
      </ul>
    }
    if @pairs.size > shown_at_first {
      <button on.click={@shows_all = not @shows_all}>
        if @shows_all { "Show fewer" } else { "Show all {@pairs.size} pairs" }
      </button>
    }
  </section>
}

fn tally_words(trials: [Trial]) -> Text {
  "You got {count_marks(trials, :right).with_noun("letter", "letters")} in place, "
    + "put {count_marks(trials, :misplaced)} in the wrong spot, "
    + "read {count_marks(trials, :wrong_row)} from the wrong row, "
    + "left {count_marks(trials, :blank)} blank, "
    + "and took {count_marks(trials, :wrong)} for another letter."
}

view Pair(pair: Confusion) {
  <li>
    <svg viewBox="-25 -22 250 136" aria-hidden="true">
      <Compared letter={pair.first} other={pair.second}/>
      <path
        class="pointer"
        d="M84 45h32m-9-9l9 9l-9 9{if pair.backward > 0 { "M93 36l-9 9l9 9" } else { "" }}"
      />
      <g transform="translate(140 0)"><Compared letter={pair.second} other={pair.first}/></g>
    </svg>
    <strong>{misreading(pair.first, pair.second, pair.forward)}</strong>
    if pair.backward > 0 {
      <strong>{misreading(pair.second, pair.first, pair.backward)}</strong>
    }
    <small>{shared_tube_words(pair)}</small>
  </li>
}

view Compared(letter: Letter, other: Letter) {
  <Neon path={outline(letter.tubes.filter(tube => not other.tubes.has(tube)))} gas={:amber}/>
  <Neon path={outline(letter.tubes.filter(tube => other.tubes.has(tube)))} gas={:ice}/>
}

fn misreading(shown: Letter, typed: Letter, times: Int) -> Text {
  how_often = match times {
    1 => ""
    2 => ", twice"
    else => ", {times} times"
  }

  "{shown.capital()} read as {typed.capital()}{how_often}"
}

fn shared_tube_words(pair: Confusion) -> Text {
  if pair.shared().is_empty() { return "They have no tube in common." }
  if pair.differing() is [only] { return "Only the {only.label} tells them apart." }
  "Both have the {pair.shared().map(tube => tube.label).join(" and the ")}."
}
