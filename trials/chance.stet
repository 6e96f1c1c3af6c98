// Decides how likely a rival is to be tried.
import ../learner { Direction, Learner }
import ../timings { Nanos }
import ./forecast { Forecast }

// A band is near a boundary if it's among the first few in use beside it, and isn't too many bands
// away in all. 24 bands are a factor of about eight in size.
const near_bands_in_use = 3
const near_bands = 24

// How many times rarer trials are away from every boundary.
const far_rarity = 32

// The closer the contest, the likelier the trial, so the runner-up gets the most, and gets them at
// the crossover. A rival that's 10% behind has half the chance of one that's level.
pub fn chance_of(learner: Learner, band: Size, usual: Nanos, forecast: Forecast) -> F64 {
  proved require band < learner.sizes.bands.size

  level = F64(usual) + 1.0
  closeness = level / (level + 10.0 * F64(max(forecast.likely - usual, 0)))
  deserves_attention = forecast.is_hopeful
    or is_near_boundary(learner, band, :down)
    or is_near_boundary(learner, band, :up)
  if deserves_attention { closeness } else { closeness / F64(far_rarity) }
}

fn is_near_boundary(learner: Learner, band: Size, direction: Direction) -> Bool {
  proved require band < learner.sizes.bands.size

  holder = learner.holder(band)
  var in_use = 1
  for distance in 1..=near_bands {
    other = Size.of(band + distance * direction.step) else return false
    if other >= learner.sizes.bands.size { return false }
    if learner.holder(other) != holder { return true }
    if learner.has_enough(other, holder) { in_use += 1 }
    if in_use > near_bands_in_use { return false }
  }

  false
}
