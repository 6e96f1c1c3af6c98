// Whole workloads on an imaginary machine, where the right table is known.
import crossover { Finder, InputSize, Method, MethodIndex }
import random { Rng }

// The three methods cross at sizes 100 and 3600, or at 25 and 3600 if the first is handicapped.
fn true_nanos(method: MethodIndex, size: InputSize, handicap: F64 = 1.0) -> F64 {
  n = F64(size)
  match method {
    0 => handicap * n * n
    1 => 10.0 * n * n.sqrt()
    else => 600.0 * n
  }
}

// Adds 10% of jitter, and an interruption to one call in fifty.
fn with_noise(nanos: F64, edit rng: Rng) -> Int {
  interruption = if rng.below(50) == 0 { 5.0 } else { 1.0 }
  (nanos * (0.1 * rng.normal()).exp() * interruption).to_int_clamped(0, Int.max_value())
}

type Sizes = spread_out | powers_of_two

fn Sizes.draw(self, edit rng: Rng) -> InputSize {
  match self {
    :spread_out => (2.0).pow(2.0 + 14.0 * rng.float()).to_int_clamped(0, Int.max_value())
    :powers_of_two => 1 << rng.between(2, 16)
  }
}

// Makes calls, while the machine's load changes every thousand of them.
fn work(edit finder: Finder, sizes: Sizes, calls: Size, edit rng: Rng, handicap: F64 = 1.0) {
  var load = 1.0
  for call in 0..calls {
    if call % 1000 == 0 {
      load = if rng.below(5) == 0 { 2.0 } else { 1.0 }
    }

    choice = finder.choose(sizes.draw(edit rng))
    nanos = with_noise(load * true_nanos(choice.method, choice.size, handicap), edit rng)
    finder.report(choice, nanos)
  }
}

// Returns the most that the table loses to the fastest method, as a ratio, at any size in use.
fn worst_loss(finder: Finder, sizes: Sizes, handicap: F64 = 1.0) -> F64 {
  var rng = random.new(0), worst = 1.0
  for _ in 0..2000 {
    size = sizes.draw(edit rng)
    for method in 0..3 {
      worst = max(
        worst,
        true_nanos(finder.best(size), size, handicap) / true_nanos(method, size, handicap),
      )
    }
  }

  worst
}

fn finder_guessing(guesses: (InputSize, InputSize)) -> Finder {
  Finder.new([
    Method { name: "a" },
    Method { name: "b", guess_from: guesses.0 },
    Method { name: "c", guess_from: guesses.1 },
  ])
}

test "a finder finds both crossovers through noise, from a bad guess or none" {
  sizes = each(Sizes.all)
  var finder = finder_guessing(each((0, 0), (10, 200), (2000, 30_000)))
  var rng = random.new(each(0..3))
  work(edit finder, sizes, 200_000, edit rng)
  expect worst_loss(finder, sizes) < 1.15
  expect finder.stretches().size <= 5
  expect [4, 1024, 1 << 40].map(size => finder.best(size)) == [0, 1, 2]
}

test "a finder follows a crossover that shifts" {
  var finder = finder_guessing((100, 3600)), rng = random.new(1)
  work(edit finder, :spread_out, 100_000, edit rng)
  work(edit finder, :spread_out, 200_000, edit rng, handicap: 2.0)
  expect worst_loss(finder, :spread_out, handicap: 2.0) < 1.15
}

test "once a finder has learned, trials gather at the crossovers and cost little" {
  var finder = finder_guessing((10, 200)), rng = random.new(2)
  work(edit finder, :spread_out, 200_000, edit rng)

  var near = 0, far = 0, taken = 0.0, by_table = 0.0, ideal = 0.0
  for _ in 0..200_000 {
    size = Sizes.spread_out.draw(edit rng)
    choice = finder.choose(size)
    nanos = true_nanos(choice.method, size)
    if choice.is_trial() {
      // These are a sixth of the calls.
      if 67 <= size <= 150 or 2400 <= size <= 5400 { near += 1 } else { far += 1 }
    }

    taken += nanos
    by_table += true_nanos(finder.best(size), size)
    ideal += min(true_nanos(0, size), min(true_nanos(1, size), true_nanos(2, size)))
    finder.report(choice, with_noise(nanos, edit rng))
  }

  expect near > 5 * far
  expect by_table < 1.01 * ideal
  expect taken < 1.005 * by_table  // Half of the allowance is left for whatever changes next.
}

test "a method with a costly setup doesn't keep the others from finding their crossover" {
  var finder = Finder.new([
    Method { name: "small" },
    Method { name: "large", guess_from: 16 },
    Method { name: "gpu", guess_from: 1_000_000 },
  ])

  for call in 0..100_000 {
    size = call % 200
    choice = finder.choose(size)
    nanos = [size * size, 96 * size, 5_000_000][choice.method]
    finder.report(choice, nanos)
  }

  expect "{finder}" == "0-95 small, 96-999999 large, 1000000+ gpu"
}
