test "estimates that rise are pooled, as far back as it takes" {
  expect Fade([1000, 800, 400, 500]).levels == [1000, 800, 450, 450]
  expect Fade([900, 500, 400, 900]).levels == [900, 600, 600, 600]
  expect Fade([300, 400, 500, 600]).levels == [450, 450, 450, 450]
}

test "pooling neither adds letters nor loses them, apart from rounding" (measured: [Amount; 4]) {
  expect 0 <= measured.sum() - Fade(measured).levels.sum() < 4
}

test "the fade's line is straight between delays" {
  fade = Fade([1000, 700, 400, 300])
  expect [0, 125, 300, 750].map(ms => fade.at(ms)) == [1000, 850, 600, 350]
  expect fade.halfway_ms() == 250
}
