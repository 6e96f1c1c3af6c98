import crossover { Finder, Method, Nanos, Settings }
import json
import sim
import tasks
import ./helpers {
  large, race, record_many, restorable, run, saved_table, saved_timings, small, two_methods,
  with_names,
}

fn learned() -> Finder {
  var finder = two_methods()
  race(edit finder, 1024, [100, 200])
  finder
}

test "the saved form" {
  var finder = two_methods()
  finder.record(large, 70, 900)
  finder.record(large, 71, 800)
  finder.record(small, 71, 700)
  expect finder.to_json()
    == `{"version":1,"is_frozen":false,`
      + `"stretches":[{"from":0,"method":"small"},{"from":64,"method":"large"}],`
      + `"timings":[{"size":64,"method":"small","nanos":[700],"pairing":{"unpaired":1,"owed":0}},`
      + `{"size":64,"method":"large","nanos":[900,800]}],`
      + `"random":[16294208416658607535,7960286522194355700,487617019471545679,17909611376780542444],`
      + `"allowance":"1000000000","cuts":[]}`
}

test "a file with no pairing and no generator is read, and a pairing is cut down to min_timings" {
  var finder = two_methods(Settings { min_timings: 2 })
  (pairing, best) = each(("", large), (`,"pairing":{"unpaired":9,"owed":9}`, small))
  finder.restore(
    saved_table(
      [(0, "small")],
      [saved_timings(8, "small", [200, 200]), saved_timings(8, "large", [100, 100], pairing)],
    )
  )

  finder.record(large, 8, 100)
  expect finder.best(8) == best
  finder.record(large, 8, 100)
  expect finder.best(8) == large
}

test "learning carries on from the restored timings" {
  var finder = learned()
  record_many(edit finder, large, 2048, 200)
  record_many(edit finder, small, 2048, 100, times: 8)

  var next = two_methods()
  next.restore(finder.to_json())
  expect "{next}" == "0-1151 small, 1152+ large"
  next.record(small, 2048, 100)
  expect "{next}" == "0-2303 small, 2304+ large"
}

test "a table is frozen after a restore if either side was" {
  var saved = learned(), finder = two_methods()
  (saved_is_frozen, is_frozen) = (each(false, true), each(false, true))
  if saved_is_frozen { saved.freeze() }
  if is_frozen { finder.freeze() }
  finder.restore(saved.to_json())
  expect "{finder}" == "{saved}"
  expect (run(edit finder, 1024, [100, 100], 1000)[large] == 0) == (saved_is_frozen or is_frozen)
}

test "a release may add and reorder methods, and change its guesses" {
  var finder = Finder.new([
    Method { name: "large", guess_from: 333 },
    Method { name: "new", guess_from: 5000 },
    Method { name: "small" },
  ])

  finder.restore(learned().to_json())
  expect "{finder}" == "0-1151 small, 1152+ large" and finder.best(0) == 2
}

test "the timings of two saved bands stay apart, even if the guess that divided them is gone" {
  var before = Finder.new([Method { name: "small" }, Method { name: "large", guess_from: 100 }])
  record_many(edit before, small, 104, 100)
  record_many(edit before, large, 104, 200)
  record_many(edit before, small, 99, 300, times: 5)
  record_many(edit before, small, 100, 400, times: 4)
  expect "{before}" == "0-111 small, 112+ large"

  var after = two_methods()
  after.restore(before.to_json())
  expect after.to_json() == before.to_json()
  record_many(edit after, large, 99, 1)
  expect "{after}" == "0-111 small, 112+ large"
}

test "a boundary may be at any size" {
  var finder = two_methods()
  finder.restore(saved_table([(0, "small"), (1001, "large")]))
  expect finder.best(1000) == small and finder.best(1001) == large
}

test "a choice can be reported after a restore" {
  var finder = two_methods()
  choice = finder.choose(2000)
  finder.restore(saved_table([(0, "small"), (1001, "large")]))
  finder.report(choice, 77)
  expect finder.to_json().contains(`{"size":1920,"method":"large","nanos":[77]}`)
}

test "another finder's choice is caught if it isn't valid here, since it would spoil the export" {
  sim.allow_panics(1)
  (size, gives_up) = (each(9, 10), each(false, true))
  was_accepted = tasks.isolated(() => {
    var other = with_names(["only"])
    var finder = Finder.new([Method { name: "a", max_size: 9 }, Method { name: "b" }])
    choice = other.choose(size)
    if gives_up { finder.give_up(choice, 5) } else { finder.report(choice, 5) }
    true
  }) catch tasks.StopReport(_) {
    false
  }

  expect was_accepted == (size == 9)
}

test "a table that doesn't fit the methods is refused" {
  saved = learned().to_json()
  var renamed = with_names(["tiny", "large"])
  expect renamed.restore(saved) fails :unknown_method("small")

  var narrowed = Finder.new([Method { name: "small", max_size: 500 }, Method { name: "large" }])
  expect narrowed.restore(saved) fails :not_valid_for_size(501)
  expect "{narrowed}" == "0+ large"

  var timed_too_low =
    Finder.new([Method { name: "small" }, Method { name: "large", min_size: 1100 }])
  expect timed_too_low.restore(saved) fails :not_valid_for_size(1024)
}

test "max_stretches doesn't keep a saved table out" {
  var strict = two_methods(Settings { max_stretches: 1 })
  strict.restore(learned().to_json())
  expect "{strict}" == "0-1151 small, 1152+ large"
}

test "a damaged file is refused" {
  var finder = two_methods()
  saved = learned().to_json()
  expect finder.restore(saved.replace(`"version":1`, `"version":2`)) fails :unknown_version(2)
  for damaged in [
    saved.replace("[100,", "[-100,"),
    saved_table([]),
    saved_table([(1, "small")]),
    saved_table([(0, "small"), (0, "large")]),
  ] {
    expect finder.restore(damaged) fails :malformed(_)
  }

  for size in 0..saved.size { expect finder.restore(saved[..size]) fails :malformed(_) }
}

test "a later version's file is told from a damaged one, though its fields differ" {
  var finder = two_methods()
  expect finder.restore(`{"version":2,"table":[]}`) fails :unknown_version(2)
  expect finder.restore(`{"version":1,"table":[]}`) fails :malformed(_)
  expect finder.restore(`{"table":[]}`) fails :malformed(_)
}

type Field = is_frozen | stretches | timings | random | other
type Members = List<(Field, json.Sample)> where it.size <= 4

// Returns a JSON object with these members, and a version somewhere among them.
fn with_version(version: Str, members: Members, place: Size) -> Text {
  var written = members.map(((field, value)) => "\"{field.name}\":{value.tree().json()}")
  written.insert(place % (written.size + 1), "\"version\":{version}")
  "\{" + written.join(",") + "}"
}

test "any other whole number is an unknown version, whatever else the file holds" (
  version: Int,
  members: Members,
  place: Size,
) {
  var finder = two_methods()
  if version == 1 {
    expect finder.restore(with_version("1", members, place)) fails :malformed(_)
  } else {
    expect finder.restore(with_version("{version}", members, place)) fails :unknown_version(version)
  }
}

test "a version is a whole number however it's written, and nothing else is one" {
  var finder = two_methods()
  for (written, version) in [("2.0", 2), ("2e1", 20), ("99999999999999999999", Int.max_value())] {
    expect finder.restore(with_version(written, [], 0)) fails :unknown_version(version)
  }

  for written in ["1.0", "2.5", `"2"`, "null", "[2]", `2,"version":1`, "2,"] {
    expect finder.restore(with_version(written, [], 0)) fails :malformed(_)
  }
}

// Does what one run of a short-lived program would, and returns the export for the next.
fn run_once(saved: Str, nanos_by_method: [Nanos], calls: Size) -> Text {
  var finder = two_methods()
  finder.restore(saved)
  _ = run(edit finder, 60, nanos_by_method, calls)
  finder.to_json()
}

test "a program that makes few calls in each run still learns, if it saves the table" {
  calls = each(1, 100)
  var saved = two_methods().to_json()
  for _ in 0..1000 / calls { saved = run_once(saved, [10_000, 1000], calls) }
  expect saved.contains(`{"from":60,"method":"large"}`)
}

type Speeds = [Speed; 3]
type Speed = Int where 1 <= it <= 5
type RunLengths = List<RunLength> where it.size <= 30
type RunLength = Int where 1 <= it <= 40

// The timings are steady and the allowance is ample, since a restore takes neither pace nor
// allowance.
test "a finder that's restarted from its export chooses as one that never stopped" (
  speeds: Speeds,
  run_lengths: RunLengths,
) {
  fresh = with_names(["a", "b", "c"], Settings {
    min_timings: 3,
    trial_every: 2,
    initial_allowance: Int.max_value(),
  })

  nanos: List<Nanos> = speeds.map(speed => 1000 + 100 * speed)
  var unbroken = copy fresh, saved = fresh.to_json()
  for calls in run_lengths {
    var restarted = copy fresh
    restarted.restore(saved)
    for call in 0..calls {
      size = 10 + call % 2
      expect run(edit restarted, size, nanos, 1) == run(edit unbroken, size, nanos, 1)
    }

    saved = restarted.to_json()
    expect restorable(restarted) == restorable(unbroken)
  }
}
