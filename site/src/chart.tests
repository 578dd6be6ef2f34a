import test_tabs { BrowserTab, css }
import ./examples { fading_answers, finished_run, run_scoring, with_wholes }
import ./player { open_results }

with test_tabs

fn expect_labels_apart(tab: BrowserTab) {
  for width in [1280, 320] {
    tab.resize(width, 800)
    chart = tab.bounding_box(css(".chart"))
    labels = tab.bounding_boxes(css(".chart text"))
    expect labels.size >= 15
    for index, label in labels {
      expect not labels[..index].any(other => other.overlaps(label))
      expect chart.x <= label.x and label.x + label.width <= chart.x + chart.width
      expect chart.y <= label.y and label.y + label.height <= chart.y + chart.height
    }
  }
}

test "no label on the chart overlaps another, or is cut off" {
  set_time_limit(120s)
  scores = each([4, 4, 4, 4], [0, 0, 0, 0], [1, 4, 1, 4])
  expect_labels_apart(open_results(run_scoring(scores.map(score => [score]))))
}

test "the span's label overlaps no other, even when it's level with the dots" {
  set_time_limit(120s)
  (scores, span) =
    each(([4, 4, 4, 4], 12), ([0, 0, 0, 0], 0), ([4, 4, 4, 4], 11), ([1, 4, 1, 4], 6))
  tab = open_results(with_wholes(run_scoring(scores.map(score => [score])), List.filled(6, span)))
  expect tab.texts(css(".span text")) == ["Span {span}.0"]
  expect_labels_apart(tab)
}

// A letter is 25 units high, up from 340.
test "the span is a level line, once all six whole signs are read" {
  five_read = with_wholes(run_scoring([[3, 3, 3]]), [4, 5, 4, 5, 4])
  early = open_results(five_read)
  expect early.count(css(".span")) == 0
  early.close()

  tab = open_results(with_wholes(five_read, [5]))
  expect tab.attribute(css(".span path"), "d") == "M40 227.5H540"
  expect tab.texts(css(".span text")) == ["Span 4.5"]
  expect (tab.attribute(css(".chart"), "aria-label") else "").ends_with("Span: 4.5")
}

// A letter is 25 units high, up from 340, and a millisecond is half a unit wide, from 40.
test "the chart has a dot for each estimate, and a line that pools the two that rise" {
  tab = open_results(finished_run(fading_answers))
  expect tab.texts(css(".point text")) == ["10.0", "8.0", "4.0", "5.0"]
  for index, (x, y) in [("65", "90"), ("140", "140"), ("290", "240"), ("540", "215")] {
    dot = css(".point:nth-of-type({index + 1}) circle")
    expect tab.attribute(dot, "cx") == x and tab.attribute(dot, "cy") == y
  }

  expect tab.attribute(css(".fade"), "d") == "M40 90L65 90L140 140L290 227.5L540 227.5"

  // The first three signs stand for 12, 9 and 9 letters, whose standard error is one letter.
  expect tab.attribute(css(".point:nth-of-type(1) path"), "d") == "M65 65V115"
}
