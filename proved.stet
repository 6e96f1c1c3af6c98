// Rules that take several calls. Each function makes the real calls, and returns whether the rule
// held. Its claim says that it always does.
import ./crossover { Calibration, Finder, InputSize, MethodIndex, Nanos }

// A finder with the same methods accepts an export, and then gives the exporter's answers.
pub fn restores_the_same_table(exporter: Finder, take importer: Finder, size: InputSize) -> Bool {
  require importer.methods() == exporter.methods()
  claim succeeds and result

  was_frozen = importer.is_frozen
  importer.restore(exporter.to_json())
  importer.best(size) == exporter.best(size)
    and importer.is_frozen == (was_frozen or exporter.is_frozen)
}

// So does any later release that accepts it, however its methods were added to or reordered.
pub fn restores_by_name(exporter: Finder, take importer: Finder, size: InputSize) -> Bool {
  claim if succeeds { result }

  was_frozen = importer.is_frozen
  importer.restore(exporter.to_json())
  importer.methods()[importer.best(size)].name == exporter.methods()[exporter.best(size)].name
    and importer.is_frozen == (was_frozen or exporter.is_frozen)
}

// A finder with the same methods can resume an export, and then has its table, and its allowance or
// debt too. The limit is over 10^19 years.
pub fn resumes_the_allowance(exporter: Finder, take importer: Finder, size: InputSize) -> Bool {
  require importer.methods() == exporter.methods()
  require -(1 << 119) < exporter.allowance_left() < (1 << 119)
  claim succeeds and result

  importer.resume(exporter.to_json())
  importer.allowance_left() == exporter.allowance_left()
    and importer.best(size) == exporter.best(size)
}

// From before it's chosen to after it's given up, a trial costs just the time that's given, and any
// other choice costs nothing. Neither changes the method for any size.
pub fn giving_up_costs_its_time(
  take finder: Finder,
  size: InputSize,
  nanos: Nanos,
  other_size: InputSize,
) -> Bool {
  claim result

  (had, best) = (finder.allowance_left(), finder.best(other_size))
  choice = finder.choose(size)
  cost = if choice.is_trial() { nanos } else { 0 }
  finder.give_up(choice, nanos)
  finder.allowance_left() == had - cost and finder.best(other_size) == best
}

// Stands for any way of running the methods, since a proof has to allow for every answer.
pub port Machine {
  time(method: MethodIndex, size: InputSize) -> Nanos?
}

// A function that takes a closure is only proved for those that it's given, so this has calibrate's
// claims proved whatever the runs take.
pub fn calibrates_any_machine(
  edit finder: Finder,
  first: InputSize,
  last: InputSize,
  budget: Nanos,
) -> Calibration {
  claim terminates
  claim before Machine.time(method, size) {
    first <= size <= last and (old finder).is_declared_valid(method, size)
  }

  finder.calibrate(first, last, budget, (method, size) => Machine.time(method, size))
}
