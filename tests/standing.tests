// When a rival trails the holder in a band, and when its trial starts and passes a challenge.
import crossover { Finder }
import ./helpers { large, next_call, next_trial, race, record_many, unguessed, with_names }

// Returns whether a win by small at size 2000 spreads over size 1000.
fn does_win_spread(take finder: Finder) -> Bool {
  race(edit finder, 2000, [500, 1000])
  if "{finder}" == "0-2047 small, 2048+ large" { return true }
  expect "{finder}" == "0-1919 large, 1920-2047 small, 2048+ large"
  false
}

test "a rival trails if the holder's next timing leads all of its own by more than the margin" {
  var finder = unguessed()
  (nanos, spreads) = each((1051, false), (1050, true))
  record_many(edit finder, large, 1000, 2000)
  race(edit finder, 1000, [nanos, 1000], rounds: 1)
  expect does_win_spread(finder) == spreads
}

test "a rival stops trailing once its recorded runs are within the margin" {
  var finder = unguessed()
  (nanos, spreads) = each((1051, false), (1050, true))
  race(edit finder, 1000, [1100, 1000])
  race(edit finder, 1000, [nanos, 1000])
  expect does_win_spread(finder) == spreads
}

test "a rival stops trailing once a trial has beaten the pace and passed its check" {
  var finder = unguessed()
  (nanos, beats_pace) = each((999, true), (1000, false))
  record_many(edit finder, large, 1000, 1000)
  race(edit finder, 1000, [1100, 1000], rounds: 1)
  finder.report(next_trial(edit finder, 1000), nanos)
  expect finder.to_json().contains(`"challenged":"large"`) == beats_pace
  expect finder.to_json().contains("challenged") == beats_pace

  finder.report(next_call(edit finder, 1000), 1000)
  expect not finder.to_json().contains("challenged")
  expect does_win_spread(finder) == beats_pace
}

test "only the last trial to beat the pace in a band is checked" {
  var finder = with_names(["a", "b", "c"])
  finder.record(2, 1000, 1000)
  race(edit finder, 1000, [990, 500, 1000], rounds: 8)
  of_a = next_trial(edit finder, 1000, rival: 0)
  of_b = next_trial(edit finder, 1000, rival: 1)
  is_b_last = each(true, false)
  if is_b_last {
    finder.report(of_a, 990)
    finder.report(of_b, 500)
  } else {
    finder.report(of_b, 500)
    finder.report(of_a, 990)
  }

  finder.report(next_call(edit finder, 1000), 1000)
  expect "{finder}" == if is_b_last { "0-1023 b, 1024+ c" } else { "0+ c" }
}
