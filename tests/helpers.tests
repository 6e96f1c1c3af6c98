import crossover { Choice, Finder, InputSize, Method, MethodIndex, Nanos, Settings }
import json

pub const small = 0
pub const large = 1

// Every call may be a trial.
pub const eager = Settings { trial_every: 1 }

// Calls add nothing to the allowance.
pub const fixed = Settings { allowance_percent: 0 }

// Has no guesses, so the last method starts with every size.
pub fn with_names(names: [Str], settings: Settings = Settings {}) -> Finder {
  Finder.new(names.map(name => Method { name }), settings)
}

// Starts as "0+ large".
pub fn unguessed(settings: Settings = Settings {}) -> Finder {
  with_names(["small", "large"], settings)
}

// The methods are m0, m1 and so on, up to five of them.
pub fn with_methods(count: Size, settings: Settings = Settings {}) -> Finder {
  with_names(["m0", "m1", "m2", "m3", "m4"][..count], settings)
}

// Starts as "0-63 small, 64+ large".
pub fn two_methods(settings: Settings = Settings {}) -> Finder {
  Finder.new([Method { name: "small" }, Method { name: "large", guess_from: 64 }], settings)
}

// Starts as "0-999999 cpu, 1000000+ gpu".
pub fn cpu_and_gpu(settings: Settings) -> Finder {
  Finder.new([Method { name: "cpu" }, Method { name: "gpu", guess_from: 1_000_000 }], settings)
}

pub fn record_many(
  edit finder: Finder,
  method: MethodIndex,
  size: InputSize,
  nanos: Nanos,
  times: Size = 9,
) {
  for _ in 0..times { finder.record(method, size, nanos) }
}

// Times the first methods in turn at one size. By default, that gives each enough timings.
pub fn race(edit finder: Finder, size: InputSize, nanos_by_method: [Nanos], rounds: Size = 9) {
  for _ in 0..rounds {
    for method, nanos in nanos_by_method { finder.record(method, size, nanos) }
  }
}

// Makes calls of one size, at which each method takes a fixed time. Returns how often each ran.
pub fn run(
  edit finder: Finder,
  size: InputSize,
  nanos_by_method: [Nanos],
  calls: Size,
) -> List<Int> {
  var runs = List.filled(nanos_by_method.size, 0)
  for _ in 0..calls {
    choice = finder.choose(size)
    method = choice.method
    runs[method] += 1
    finder.report(choice, nanos_by_method[method])
  }

  runs
}

// Asks until the answer is a trial, of the rival if one is given, and returns it.
pub fn next_trial(edit finder: Finder, size: InputSize, rival: MethodIndex? = none) -> Choice {
  for _ in 0..100_000 {
    choice = finder.choose(size)
    if choice.is_trial() and (rival is none or choice.method == rival) { return choice }
  }

  panic("there was no trial")
}

// Asks until the answer isn't a trial, and returns it.
pub fn next_call(edit finder: Finder, size: InputSize) -> Choice {
  loop {
    choice = finder.choose(size)
    if not choice.is_trial() { return choice }
  }
}

// Returns how many of some choices are trials, if none is reported.
pub fn trials_offered(take finder: Finder, size: InputSize, choices: Size) -> Int {
  var trials = 0
  for _ in 0..choices {
    if finder.choose(size).is_trial() { trials += 1 }
  }

  trials
}

// Makes calls at which large takes as long as the size, and returns the first that's a trial.
pub fn call_until_trial(edit finder: Finder, calls: Size = 5000, size: InputSize = 1000) -> Choice {
  for _ in 0..calls {
    choice = finder.choose(size)
    if choice.is_trial() { return choice }
    finder.report(choice, size)
  }

  panic("there was no trial")
}

// Returns what the next trial sets aside.
pub fn next_deposit(edit finder: Finder, size: InputSize) -> i128 {
  had = finder.allowance_left()
  _ = next_trial(edit finder, size)
  had - finder.allowance_left()
}

// Returns the finder once it has restored an export.
pub fn restored(take finder: Finder, exporter: Finder) -> Finder {
  finder.restore(exporter.to_json())
  finder
}

// Returns the finder once it has resumed an export.
pub fn resumed(take finder: Finder, exporter: Finder) -> Finder {
  finder.resume(exporter.to_json())
  finder
}

// Returns a finder's export, without what only resume reads.
pub fn restorable(finder: Finder) -> Text {
  var exported = json.parse(finder.to_json()).tree()
  _ = exported.remove("allowance")
  for index in 0..exported.at("timings").items().count() {
    _ = exported.remove_at(["timings", "{index}", "pace"])
  }

  exported.json()
}

// Returns a saved table with just these stretches, and any entries from saved_timings. It has none
// of the optional fields, such as the allowance and min_timings.
pub fn saved_table(stretches: [(InputSize, Str)], timings: [Text] = []) -> Text {
  starts = stretches.map(((from, method)) => "\{\"from\":{from},\"method\":\"{method}\"}")
  var saved = `{"version":1,"is_frozen":false,"stretches":[` + starts.join(",") + "]"
  if not timings.is_empty() { saved += `,"timings":[` + timings.join(",") + "]" }
  saved + "}"
}

// Returns a saved table's entry for one method in one band. Any more members start with a comma.
pub fn saved_timings(size: InputSize, method: Str, nanos: [Nanos], more: Str = "") -> Text {
  "\{\"size\":{size},\"method\":\"{method}\",\"nanos\":{nanos}{more}}"
}

// Returns the member that says that an entry's method has just been given up on. It has no
// ceilings.
pub fn saved_runs(runs: [Nanos]) -> Text { ",\"given_up\":\{\"runs\":{runs},\"finished_since\":0}" }
