import crossover { Finder, Method, Settings }

fn table_of(methods: [Method]) -> Text { "{Finder.new(methods)}" }

test "the table starts as the caller's guess" {
  expect table_of([
    Method { name: "schoolbook" },
    Method { name: "karatsuba", guess_from: 33 },
    Method { name: "fft", guess_from: 1001 },
  ]) == "0-32 schoolbook, 33-1000 karatsuba, 1001+ fft"
}

test "without guesses, the last valid method is used" {
  expect table_of([Method { name: "a" }, Method { name: "b" }]) == "0+ b"
  expect table_of([Method { name: "a" }, Method { name: "b", min_size: 101, max_size: 203 }])
    == "0-100 a, 101-203 b, 204+ a"
}

test "a guess gives way to what's valid" {
  expect table_of([Method { name: "a", max_size: 50 }, Method { name: "b", guess_from: 900 }])
    == "0-50 a, 51+ b"
  expect table_of([Method { name: "b", guess_from: 90 }, Method { name: "a", guess_from: 9 }])
    == "0-89 a, 90+ b"
}

test "declarations that can't make a table are refused" {
  expect Finder.new([]) fails :no_method_for_size(0)
  expect Finder.new([Method { name: "a", min_size: 1 }]) fails :no_method_for_size(0)
  expect Finder.new([
    Method { name: "a", max_size: 99 },
    Method { name: "b", min_size: 101 },
  ]) fails :no_method_for_size(100)
  expect Finder.new([Method { name: "a" }, Method { name: "a" }]) fails :repeated_name("a")
  expect Finder.new([
    Method { name: "a" },
    Method { name: "b", min_size: 2, max_size: 1 },
  ]) fails :valid_for_no_size("b")
}

test "the largest size can have a method of its own" {
  top = Int.max_value()
  finder =
    Finder.new([Method { name: "a", max_size: top - 1 }, Method { name: "b", min_size: top }])
  expect finder.best(top - 1) == 0 and finder.best(top) == 1
}

test "methods are accepted just when they leave no gap" (ranges: [(u8, u8, u8)], from: u8) {
  var methods: List<Method> = [Method { name: "top", min_size: from }]
  for index, (a, b, guess_from) in ranges.first_items(3) {
    methods.push(Method { name: "{index}", min_size: min(a, b), max_size: max(a, b), guess_from })
  }

  for size in 0..=256 {
    if not methods.any(method => method.min_size <= size <= method.max_size) {
      expect Finder.new(methods) fails :no_method_for_size(size)
      return
    }
  }

  finder = Finder.new(methods)
  stretches = finder.stretches()
  for size in 0..=256 {
    holding = stretches.filter(stretch => stretch.first <= size <= stretch.last)
    expect holding.map(stretch => stretch.method) == [finder.best(size)]
  }
}

test "the declarations may take more stretches than learning would add" {
  finder = Finder.new([
    Method { name: "top", min_size: 2 },
    Method { name: "a", min_size: 1, max_size: 3, guess_from: 3 },
    Method { name: "b", max_size: 5, guess_from: 5 },
    Method { name: "c", max_size: 7, guess_from: 7 },
  ])

  expect finder.stretches().size == 9 and finder.settings().max_stretches == 8
}

test "the defaults are those in README.md" {
  expect Settings {} == Settings {
    min_timings: 9,
    margin_percent: 5,
    max_stretches: 8,
    trial_every: 16,
    initial_allowance: 10_000_000,
    allowance_percent: 1,
  }
}
