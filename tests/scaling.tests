// A method for small inputs may be quadratic, so a trial far above its timings could take hours.
import crossover { Finder, InputSize, Method, MethodIndex, Nanos, Settings }
import ./helpers { large, run, small }

fn insertion_and(other: Str, settings: Settings = Settings {}) -> Finder {
  Finder.new([Method { name: "insertion" }, Method { name: other }], settings)
}

fn with_merge(size: InputSize) -> List<Nanos> { [size * size / 4, 10 * size] }

fn with_gpu(size: InputSize) -> List<Nanos> { [size * size / 4, 1_000_000 + size] }

fn restored(exporter: Finder) -> Finder {
  var finder = insertion_and("merge")
  finder.restore(exporter.to_json())
  finder
}

test "a method that a calibration found to scale badly isn't tried where it takes hours" {
  var finder = insertion_and("merge")
  result =
    finder.calibrate(1000, 10_000_000, 5_000_000_000, (method, size) => with_merge(size)[method])
  expect result.ending is :finished
  if each(false, true) { finder = restored(finder) }
  expect run(edit finder, 10_000_000, with_merge(10_000_000), 100_000)[small] == 0
}

test "nor is one whose timings were saved with a smaller min_timings" {
  var exporter = insertion_and("merge", Settings { min_timings: 5 })
  _ = run(edit exporter, 1000, with_merge(1000), 10_000)
  var finder = restored(exporter)
  expect run(edit finder, 10_000_000, with_merge(10_000_000), 100_000)[small] == 0
}

test "nor one that was far ahead of a costly setup at a tiny size" {
  var finder = insertion_and("gpu")
  size = each(1, 10)
  _ = run(edit finder, size, with_gpu(size), 100)
  for _ in 100..=300 {
    var later = copy finder
    expect run(edit later, 1_000_000, with_gpu(1_000_000), 10_000)[small] == 0
    _ = run(edit finder, size, with_gpu(size), 1)
  }
}

test "a method for small inputs that isn't quadratic still gets every size where it's faster" {
  var finder = Finder.new([Method { name: "cpu" }, Method { name: "gpu" }])
  for call in 0..20_000 {
    size = 1 << (call % 21)
    _ = run(edit finder, size, [10 * size, 1_000_000 + size], 1)
  }

  for power in 0..=20 {
    expect finder.best(1 << power) == if power <= 16 { small } else { large }
  }
}
