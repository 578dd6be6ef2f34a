import ./examples { trial }
import ./scoring { Answer }
import ./sign { Row }
import ./tally { count_marks }

test "a pair is counted both ways, and blanks and misplaced letters aren't confusions" {
  trials = [trial(:short, :top, "-GFD"), trial(:short, :middle, "CHJK"), trial(:long, :top, "BG--")]
  expect confusions(trials) == [Confusion { first: :c, second: :g, forward: 2, backward: 1 }]
}

test "of pairs that are equally common, the more alike come first" {
  pairs = confusions([trial(:short, :top, "ZGDE")])
  expect pairs.map(pair => pair.second) == [:e, :g, :z]
}

test "likeness is the share of all their tubes that both letters have" {
  expect Confusion { first: :e, second: :f }.likeness_percent() == 75
  expect Confusion { first: :b, second: :r }.likeness_percent() == 50
  expect Confusion { first: :k, second: :x }.likeness_percent() == 0
}

test "every wrong letter is in just one pair" (played: List<(Row, Answer)>) {
  trials = played.map(((row, answer)) => Trial { ..trial(:short, row, ""), answer })
  pairs = confusions(trials)
  expect pairs.sum(pair => pair.times()) == count_marks(trials, :wrong)
  expect pairs.all(pair => pair.first != pair.second)
}
