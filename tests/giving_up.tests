// A caller that cancels a run, and gives its choice up in place of reporting it.
import crossover { Finder, Method, Settings }
import random

// The answers are what the package gave before it had give_up.
test "a program that never gives up gets the choices and the allowance that it always did" {
  (allowance_percent, expected) = each((0, "671657724 -452"), (1, "217671978 1174576"))
  var finder = Finder.new(
    ["quadratic", "linear", "costly setup"].map(name => Method { name }),
    Settings { allowance_percent },
  )

  var rng = random.new(7), digest = 0
  for call in 0..100_000 {
    size = 1 << rng.below(14)
    choice = finder.choose(size)
    digest = (31 * digest + choice.method) % 1_000_000_007
    nanos = [size * size, 100 * size, 50_000 + 10 * size][choice.method]
    if call % 50 != 0 { finder.report(choice, nanos + rng.below(nanos / 4 + 1)) }
  }

  expect "{digest} {finder.allowance_left()}" == expected
}
