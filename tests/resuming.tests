// A program that exports at the end of each run, and carries on from that in the next.
import crossover { Finder, Method, Nanos, Settings }
import ./helpers { cpu_and_gpu, large, record_many, run, small }

// Returns the finder that the next run works with, given the one that it starts with.
fn next_run(take fresh: Finder, last: Finder) -> Finder {
  fresh.restore(last.to_json())
  fresh
}

test "runs that are each too short to afford a trial still learn, as one long run does" {
  fresh = Finder.new([Method { name: "small" }, Method { name: "large" }])
  nanos: List<Nanos> = [500_000_000, 1_000_000_000]
  var unbroken = copy fresh, restarted = copy fresh
  for _ in 0..200 {
    for _ in 0..50 {
      expect run(edit restarted, 1000, nanos, 1) == run(edit unbroken, 1000, nanos, 1)
    }

    restarted = next_run(fresh, restarted)
  }

  expect "{restarted}" == "0-1023 small, 1024+ large"
}

const fixed = Settings { allowance_percent: 0 }

// Its one trial has overdrawn the allowance by 40 ms.
fn in_debt() -> Finder {
  var finder = cpu_and_gpu(fixed)
  record_many(edit finder, small, 100, 1000)
  while run(edit finder, 100, [1000, 50_001_000], 1)[large] == 0 {}
  finder
}

test "a debt is carried to the next run" {
  var finder = next_run(cpu_and_gpu(fixed), in_debt())
  expect finder.allowance_left() == -40_000_000
  for _ in 0..10_000 { expect not finder.choose(100).is_trial() }
}
