// Load slows every method alike, so it never makes a slower method the right one.
import crossover { Finder, Method }
import ./helpers { large, race, record_many, run, small, two_methods }

// The last method starts with every size.
fn with_methods(count: Size) -> Finder {
  Finder.new(List.filled_by(count, index => Method { name: "m{index}" }))
}

test "one rival's trials under load don't hand the band to another that was timed before it" {
  var finder = with_methods(4)
  _ = run(edit finder, 1000, [1500, 1500, 1500, 1000], 20_000)
  for _ in 0..3000 {
    _ = run(edit finder, 1000, [3000, 3000, 3000, 2000], 1)
    expect "{finder}" == "0+ m3"
  }
}

test "load after a benchmark of three methods doesn't undo it" {
  var finder = with_methods(3)
  race(edit finder, 1000, [150, 300, 100])
  record_many(edit finder, 2, 1000, 200)
  expect "{finder}" == "0+ m2"
}

test "load doesn't take back a band that a win has just spread to" {
  var finder = two_methods()
  record_many(edit finder, large, 100, 200)
  race(edit finder, 200, [100, 200])
  record_many(edit finder, small, 100, 300)
  expect "{finder}" == "0-207 small, 208+ large"
}
