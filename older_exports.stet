// Reads what earlier releases saved of giving up. Every export has version 1, so they're told apart
// by what they lack. Most fields that came later just have a default, but two kinds need a repair:
//
// - *Exports without min_timings* have no ceilings and no hides_shorter either. Those are worked
//   out from the rest of the file.
// - *The first exports with give-ups* are among those, and also let a short give-up push out a
//   longer run. Nothing marks them, so the runs of every file are checked against its timings.
part of saved

// What a file shows of the finder that wrote it.
data Exporter { min_timings: Int, saves_ceilings: Bool }

fn exporter_of(saved: SavedTable) -> Exporter {
  if saved.min_timings is some(min_timings) {
    return Exporter { min_timings, saves_ceilings: true }
  }

  // A trial needs a full set of the holder's timings, so any file with a give-up has one.
  min_timings = saved.timings.map(entry => entry.nanos.size).max() else 0
  Exporter { min_timings, saves_ceilings: false }
}

// Returns a method's give-ups in a band, whichever release saved them. Of the timings that were
// saved beside them, `kept` are those that the learner has room for.
fn repaired(
  given_up: SavedGivenUp,
  timings: [Nanos],
  kept: [Nanos],
  exporter: Exporter,
) -> LoadedGivenUp {
  claim result.runs.size >= kept.size

  LoadedGivenUp {
    runs: no_shorter_than(kept, given_up.runs),
    ceilings: if exporter.saves_ceilings {
      given_up.ceilings else timings
    } else {
      inferred_ceilings(timings, given_up.runs, exporter)
    },
    finished_since: given_up.finished_since,
    hides_shorter: given_up.hides_shorter else (exporter.min_timings == 1),
  }
}

// Returns the runs, with each timing in place of a shorter or missing run that's as far from the
// end.
fn no_shorter_than(timings: [Nanos], runs: [Nanos]) -> List<Nanos> {
  claim result.size == max(timings.size, runs.size)

  count = max(timings.size, runs.size)
  List.filled_by(count, at => {
    from_end = count - at
    max(runs.get(runs.size - from_end) else 0, timings.get(timings.size - from_end) else 0)
  })
}

// If the runs have room for a timing that they lack, then the exporter had itself raised
// min_timings. There's no telling which runs came before that, so the longest count. Otherwise it's
// taken never to have done so, though that can leave a give-up lost.
fn inferred_ceilings(timings: [Nanos], runs: [Nanos], exporter: Exporter) -> List<Nanos> {
  var spare = Map<Nanos, Int>()
  for nanos in runs { spare.increment(nanos) }
  for nanos in timings { spare.get_or_insert(nanos, 0) -= 1 }
  was_raised = runs.size < exporter.min_timings and spare.any((_, count) => count < 0)
  if was_raised { runs.sorted().last_items(timings.size) } else { timings }
}
