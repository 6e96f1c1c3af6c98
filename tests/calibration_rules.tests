// Checks each run of drawn calibrations against a slow, plain reading of the rules.
import crossover { Finder, InputSize, Method, MethodIndex, Nanos, Settings }
import random { Rng }

data Span { first: InputSize, last: InputSize }

// A calibration so far. Its finder is given the same runs by record.
type Model {
  finder: Finder,
  // The part of each band that's in the range.
  bands: List<Span>,
  rungs: List<Span>,
  times: Map<(Span, MethodIndex), List<Nanos>> = Map(),
}

fn Model.new(finder: Finder, range: Span) -> Model {
  var starts = finder.stretches().map(stretch => stretch.first)
  for method in finder.methods() {
    starts.extend([method.min_size, method.guess_from])
    if method.max_size < range.last { starts.push(method.max_size + 1) }
  }

  for doubling in 0..20 {
    for size in 0..16 { starts.push(size << doubling) }
  }

  starts = [range.first] + starts.filter(start => range.first < start <= range.last).sorted()
  starts.dedup()
  bands = List.filled_by(starts.size, at => {
    Span { first: starts[at], last: (starts.get(at + 1) else range.last + 1) - 1 }
  })

  marks = [range.first, range.last] + List.filled_by(20, exponent => 1 << exponent)
  rungs = bands.filter(band => marks.any(mark => band.first <= mark <= band.last))
  Model { finder, bands, rungs }
}

fn Model.enough(self) -> Int { @finder.settings().min_timings }

fn Model.methods(self) -> List<MethodIndex> { List.filled_by(@finder.methods().size, at => at) }

fn Model.times_of(self, band: Span, method: MethodIndex) -> List<Nanos> {
  @times.get((band, method)) else []
}

fn Model.is_outclassed_by(self, band: Span, method: MethodIndex, other: MethodIndex) -> Bool {
  few = min(3, @enough())
  (ours, theirs) = (@times_of(band, method), @times_of(band, other))
  ours.size >= few
    and theirs.size >= few
    and ours[..few].all(slow => theirs[..few].all(fast => slow > 4 * fast))
}

fn Model.has_scaled_badly_below(self, band: Span, method: MethodIndex) -> Bool {
  declared = @finder.methods()
  larger = @methods().filter(other => {
    (declared[other].guess_from, other) > (declared[method].guess_from, method)
  })

  for at in 1..@rungs.size {
    (before, rung) = (@rungs[at - 1], @rungs[at])
    if rung.last < band.first
        and larger.any(other => @is_outclassed_by(rung, method, other))
        and @times_of(before, method).min() is some(earlier)
        and @times_of(rung, method).all(nanos => nanos > 2 * earlier) {
      return true
    }
  }

  false
}

fn Model.contest(self, band: Span) -> List<MethodIndex> {
  @methods().filter(method => {
    declared = @finder.methods()[method]
    method == @finder.best(band.first)
      or (declared.min_size <= band.first <= declared.max_size
        and not @methods().any(other => @is_outclassed_by(band, method, other))
        and not @has_scaled_badly_below(band, method))
  })
}

fn Model.is_done(self, band: Span) -> Bool {
  contest = @contest(band)
  contest.size == 1 or contest.all(method => @times_of(band, method).size >= @enough())
}

fn Model.is_beside_boundary(self, band: Span) -> Bool {
  [max(band.first - 1, 0), band.last + 1].any(
    size => @finder.best(size) != @finder.best(band.first)
  )
}

fn Model.is_settled(self, rung: Span) -> Bool {
  @bands
    .filter(band => band.last <= rung.last and (@rungs.has(band) or @is_beside_boundary(band)))
    .all(band => @is_done(band))
}

fn Model.is_finished(self) -> Bool { @is_settled(@rungs[@rungs.size - 1]) }

// Returns the run's band.
fn Model.expect_allowed(self, method: MethodIndex, size: InputSize) -> Span {
  band = @bands.first_where(band => band.first <= size <= band.last) else panic("out of range")
  expect size == (band.first + band.last) / 2
  expect not @is_finished() and not @is_done(band)
  if @rungs.last_where(rung => rung.last < size) is some(below) { expect @is_settled(below) }

  (contest, count) = (@contest(band), @times_of(band, method).size)
  expect contest.has(method) and count < @enough()
  expect contest.all(other => @times_of(band, other).size >= count)
  band
}

fn draw_size(edit rng: Rng) -> InputSize { rng.below(2 << rng.below(10)) }

// One of them is valid everywhere.
fn draw_methods(edit rng: Rng) -> List<Method> {
  var methods = List.filled_by(2 + rng.below(3), at => Method { name: "m{at}" })
  everywhere = rng.below(methods.size)
  for at, edit method in methods {
    if rng.chance(0.4) { method.guess_from = draw_size(edit rng) }
    if at == everywhere { continue }
    if rng.chance(0.2) { method.min_size = draw_size(edit rng) }
    if rng.chance(0.2) { method.max_size = method.min_size + draw_size(edit rng) }
  }

  methods
}

data Curve { setup: Nanos, linear: Nanos, quadratic: Nanos }

data Machine { curves: List<Curve>, noise_percent: Size, interruption_chance: F64 }

fn Machine.draw(edit rng: Rng) -> Machine {
  curves = List.filled_by(4, _ => {
    Curve {
      setup: draw_size(edit rng) * rng.below(20),
      linear: rng.below(100),
      quadratic: rng.below(2) * rng.below(20),
    }
  })

  Machine {
    curves,
    noise_percent: [0, 10, 300][rng.below(3)],
    interruption_chance: [0.0, 0.3][rng.below(2)],
  }
}

fn Machine.time(self, method: MethodIndex, size: InputSize, edit rng: Rng) -> Nanos {
  curve = @curves[method]
  nanos = curve.setup + curve.linear * size + curve.quadratic * size * size
  if rng.chance(@interruption_chance) { return 10 * nanos }
  nanos + nanos * rng.below(@noise_percent + 1) / 100
}

// It may have a table from another machine, and may have had live calls.
fn draw_finder(edit rng: Rng) -> Finder {
  var finder = Finder.new(draw_methods(edit rng), Settings {
    min_timings: 1 + rng.below(5),
    max_stretches: 1 + rng.below(8),
    trial_every: 2,
  })

  other = Machine.draw(edit rng)
  if rng.chance(0.5) {
    _ = finder.calibrate(0, 1000, 1 << 40, (method, size) => other.time(method, size, edit rng))
  }

  for _ in 0..200 * rng.below(2) {
    choice = finder.choose(draw_size(edit rng))
    nanos = other.time(choice.method, choice.size, edit rng)
    finder.report(choice, nanos)
  }

  finder
}

test "every run is one that the rules allow, and the finder is as if they were recorded" (
  seed: u32,
) {
  var rng = random.new(seed), finder = draw_finder(edit rng)
  machine = Machine.draw(edit rng)
  first = rng.below(2) * draw_size(edit rng)
  last = first + draw_size(edit rng)
  budget = if rng.chance(0.3) { rng.below(1 << rng.below(24)) } else { 1 << 40 }
  stop_after = if rng.chance(0.2) { rng.below(100) } else { Int.max_value() }

  var model = Model.new(finder, Span { first, last }), runs = 0, total = 0, is_stopped = false
  report = finder.calibrate(first, last, budget, (method, size) => {
    expect total < budget and not is_stopped
    band = model.expect_allowed(method, size)
    is_stopped = runs == stop_after
    if is_stopped { return none }

    nanos = machine.time(method, size, edit rng)
    model.finder.record(method, size, nanos) catch _ { panic("the method isn't valid") }
    model.times.get_or_insert((band, method), []).push(nanos)
    runs += 1
    total += nanos
    nanos
  })

  expect finder.to_json() == model.finder.to_json()
  expect report.runs == runs and report.total_nanos == total
  expect report.settled_up_to == model.rungs.last_where(rung => model.is_settled(rung))?.last
  expect (report.ending == :finished) == model.is_finished()
  expect (report.ending == :stopped) == is_stopped
  if report.ending == :out_of_time { expect total >= budget }
}
