import test_tabs { BrowserTab, css }
import ./examples { finished_run, right_answers }
import ./player { open_results }

with test_tabs

// Answers that get this many letters of each row at each delay in turn.
fn answers_scoring(scores: [Int]) -> List<Text> {
  List.filled_by(12, i => right_answers[i].first_bytes(scores[i / 3]))
}

fn expect_labels_apart(tab: BrowserTab) {
  for width in [1280, 320] {
    tab.resize(width, 800)
    chart = tab.bounding_box(css(".chart"))
    labels = tab.bounding_boxes(css(".chart text"))
    expect labels.size >= 15
    for index, label in labels {
      expect not labels[..index].any(other => other.overlaps(label))
      expect chart.x <= label.x and label.x + label.width <= chart.x + chart.width
      expect chart.y <= label.y and label.y + label.height <= chart.y + chart.height
    }
  }
}

test "no label on the chart overlaps another, or is cut off" {
  set_time_limit(120s)
  scores = each([4, 4, 4, 4], [0, 0, 0, 0], [1, 4, 1, 4])
  expect_labels_apart(open_results(finished_run(answers_scoring(scores))))
}
