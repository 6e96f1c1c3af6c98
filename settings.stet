import ./timings { Count, Nanos }

pub type Percent = Int where 0 <= it <= 100

pub data Settings {
  // How many timings of a method are enough in one band. Only that many are kept.
  min_timings: Count = 9,
  // How much slower than a rival a method has to be before it loses a band.
  margin_percent: Percent = 5,
  // Learning adds no stretch that would make more than this many.
  max_stretches: Count = 8,
  // On average, at most one call in this many is a trial.
  trial_every: Count = 16,
  // The overhead that trials may have from the start. The default is 10 ms.
  initial_allowance: Nanos = 10_000_000,
  // The allowance grows by this share of the time of each call that isn't a trial. With 0, trials
  // end for good once the initial allowance is spent.
  allowance_percent: Percent = 1,
}
