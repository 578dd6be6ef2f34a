// These check the fade's luck and the lead's against arithmetic of their own, so they must call
// nothing in luck.stet to find the right answer.
import random
import ./estimate { Verdict, verdict_of }
import ./examples { estimate_from, run_scoring, with_wholes }
import ./findings { findings_of }
import ./span { Lead, compare }

// Every way to score on this many signs, apart from their order.
fn all_scores(signs: Int, most: Int = 4) -> List<List<Int>> {
  if signs == 0 { return [[]] }
  var all = List<List<Int>>()
  for first in 0..=most {
    for rest in all_scores(signs - 1, most: first) { all.push([first] + rest) }
  }

  all
}

// Of n scores, the square of the mean's standard error is this over 2 * n * n * (n - 1).
fn disagreement(scores: [Int]) -> Int {
  scores.sum(one => scores.sum(other => (one - other) * (one - other)))
}

test "in any run of up to 36, a fade could be luck just when it's within twice the combined error" {
  signs = each(3, 6, 9)
  ways =
    all_scores(signs).map(scores => (estimate_from(scores), scores.sum(), disagreement(scores)))
  var ties = 0
  for (first, first_total, first_disagreement) in ways {
    for (last, last_total, last_disagreement) in ways {
      verdict = verdict_of([first, last])
      if verdict is :nothing_read | :no_fade { continue }
      drop = first_total - last_total
      past_limit = drop * drop * (signs - 1) - 2 * (first_disagreement + last_disagreement)
      expect (verdict == :possible_fade) == (past_limit <= 0)
      if past_limit == 0 { ties += 1 }
    }
  }

  expect ties > 0
}

fn lead_for(row_scores: [Int], whole_scores: [Int]) -> Lead? {
  played = with_wholes(run_scoring([row_scores]), whole_scores)
  compare(try findings_of(played), played.wholes)?.lead
}

test "a lead of exactly twice the combined error could be luck" {
  // In each of these, one figure has an error of one letter, and the other has none.
  expect lead_for([4, 3, 3], [8, 8, 8, 8, 8, 8]) == some(:possible_lead(200))
  expect lead_for([1, 2, 2], [3, 3, 3, 3, 3, 3]) == some(:possible_lead(200))
  expect lead_for([3, 3, 3], [6, 6, 6, 6, 6, 12]) == some(:possible_lead(200))
  expect lead_for([4, 3, 3], [8, 8, 8, 8, 8, 7]) == some(:clear_lead(220))
}

test "a lead could be luck just when, as it's shown, it's within twice the combined error" {
  signs = each(3, 6)
  wholes = each([3, 3, 3, 3, 3, 3], [0, 0, 0, 0, 0, 6], [4, 4, 4, 4, 5, 5], [0, 1, 2, 3, 5, 8])
  var verdicts = Set<Bool>()
  for rows in all_scores(signs) {
    found = lead_for(rows, wholes) else panic("six are read")
    (:possible_lead(lead) | :clear_lead(lead)) = found else continue

    // Both sides are in squared letters, times 10,000 * 90 * n * n * (n - 1).
    divisor = signs * signs * (signs - 1)
    limit = 10000 * (1620 * disagreement(rows) + divisor * disagreement(wholes))
    is_within = lead * lead * 90 * divisor <= limit
    expect (found is :possible_lead(_)) == is_within
    verdicts.add(is_within)
  }

  expect verdicts.size == 2
}

// The textbook's square of the mean's standard error.
fn textbook(scores: [Int]) -> F64 {
  count = F64(scores.size)
  mean = F64(scores.sum()) / count
  scores.sum(score => (F64(score) - mean) * (F64(score) - mean)) / (count - 1.0) / count
}

test "a lead's luck, and the error that the chart draws, agree with the textbook's formula" (
  seed: u32,
) {
  var rng = random.new(seed)
  row_scores = List.filled_by(3 * (1 + rng.below(3)), _ => 1 + rng.below(4))
  whole_scores = List.filled_by(6, _ => 2 + rng.below(6))
  drawn = (findings_of(run_scoring([row_scores])) else panic("it's finished")).at(:instant)
  expect (drawn.sample().error() - 300.0 * textbook(row_scores).sqrt()).abs() < 0.001
  mean = F64(whole_scores.sum()) / 6.0
  limit = 200.0 * (9.0 * textbook(row_scores) + textbook(whole_scores)).sqrt()
  match lead_for(row_scores, whole_scores) else panic("six are read") {
    :no_lead => expect F64(drawn.available) - 100.0 * mean < 110.0
    :possible_lead(lead) => expect F64(lead) < limit + 0.001
    :clear_lead(lead) => expect F64(lead) > limit - 0.001
  }
}

test "the longest and most uneven run still gets its lead" {
  expect lead_for(List.filled_by(60, i => i % 2 * 4), [0, 0, 0, 0, 12, 12])
    == some(:possible_lead(200))
  expect lead_for(List.filled(60, 4), [0, 0, 0, 0, 0, 0]) == some(:clear_lead(1200))
}

test "the longest run gets its verdict, from the steepest fade to the most uneven" {
  expect verdict_of([estimate_from(List.filled(60, 4)), estimate_from(List.filled(60, 0))])
    == :clear_fade

  // The drop is 2.0 letters or 2.2, and twice the combined error is about 2.18.
  first = estimate_from(List.filled_by(60, i => if i < 35 { 4 } else { 0 }))
  for (rows_read, verdict) in [(25, Verdict.possible_fade), (24, Verdict.clear_fade)] {
    last = estimate_from(List.filled_by(60, i => if i < rows_read { 4 } else { 0 }))
    expect verdict_of([first, last]) == verdict
  }
}
