// Decides when to run a rival in place of a band's holder.
import random { Rng }
import ./learner { Direction, Learner }
import ./methods { MethodIndex }
import ./timings { Count, Nanos }

// A band is near a boundary if it's among the first few in use beside it, and isn't too many bands
// away in all. 24 bands are a factor of about eight in size.
const near_bands_in_use = 3
const near_bands = 24

// How many times rarer trials are away from every boundary.
const far_rarity = 32

pub data Trial {
  rival: MethodIndex,
  // The holder's median. Whatever the trial takes beyond that is its overhead.
  usual: Nanos,
  // This is never 0, so that no trial is free once the allowance is gone.
  expected_overhead: Count,
}

// Most calls get no trial. The others consider each rival, starting from a random one.
pub fn propose(learner: Learner, band: Size, edit rng: Rng) -> Trial? {
  claim if result is some(trial) {
    trial.rival < learner.sizes.methods.size
      and trial.rival != learner.holder(band)
      and learner.sizes.is_valid_in(band, trial.rival)
  }

  if rng.below(learner.settings.trial_every) != 0 { return none }
  holder = learner.holder(band)
  if not learner.has_enough(band, holder) { return none }

  usual = learner.timings[band].by_method[holder].median()
  count = learner.sizes.methods.size
  start = rng.below(count)
  for offset in 0..count {
    rival = (start + offset) % count
    if rival == holder or not learner.sizes.is_valid_in(band, rival) { continue }
    expected = expected_time(learner, band, rival, usual) else continue
    trial = Trial { rival, usual, expected_overhead: max(expected - usual, 1) }
    if rng.chance(chance_of(learner, band, trial)) { return trial }
  }

  none
}

// The closer the contest, the likelier the trial, so the runner-up gets the most, and gets them at
// the crossover. A rival that's 10% behind has half the chance of one that's level.
fn chance_of(learner: Learner, band: Size, trial: Trial) -> F64 {
  usual = F64(trial.usual) + 1.0
  closeness = usual / (usual + 10.0 * F64(trial.expected_overhead - 1))
  if deserves_attention(learner, band, trial.rival) {
    closeness
  } else {
    closeness / F64(far_rarity)
  }
}

// Away from the boundaries, a rival gets one early look, which is followed up if it went well.
// That's how a crossover that nobody guessed is found.
fn deserves_attention(learner: Learner, band: Size, rival: MethodIndex) -> Bool {
  by_method = learner.timings[band].by_method
  by_method[rival].count() == 0
    or by_method[rival].leads(by_method[learner.holder(band)], learner.settings.margin_percent)
    or is_near_boundary(learner, band, :down)
    or is_near_boundary(learner, band, :up)
}

fn is_near_boundary(learner: Learner, band: Size, direction: Direction) -> Bool {
  holder = learner.holder(band)
  var in_use = 1
  for distance in 1..=near_bands {
    other = Size.of(band + distance * direction.step) else return false
    if other >= learner.sizes.bands.size { return false }
    if learner.holder(other) != holder { return true }
    if learner.has_enough(other, holder) { in_use += 1 }
    if in_use > near_bands_in_use { return false }
  }

  false
}

// Returns how long a rival is likely to take, or none if that's too long to count.
fn expected_time(learner: Learner, band: Size, rival: MethodIndex, usual: Nanos) -> Nanos? {
  timings = learner.timings[band].by_method[rival]
  if timings.count() > 0 { timings.median() } else { usual.checked_mul(2) }
}
