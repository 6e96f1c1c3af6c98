// This test is here so that it can see inside a finder, and notice whatever an export leaves out.

// Few sizes, so that steps often meet. The last two share a band, unless a saved table cuts it.
const sizes: List<InputSize> = [10, 11, 1000, 1001]

type Place = Int where 0 <= it < 4
type Which = Int where 0 <= it < 3
type Time = Int where 0 <= it <= 3000
type Calls = Int where 1 <= it <= 20
type Steps = List<Step> where it.size <= 30

type Step =
  | calls(Place, [Time; 3], Calls)
  | unreported(Place)
  | record(Place, Which, Nanos)
  | freeze
  | thaw
  | restore_boundary(Place)
  | restart

// Takes a step, and returns the choices that it made.
fn Finder.take_step(edit self, step: Step) -> List<MethodIndex> {
  var chosen = List<MethodIndex>()
  match step {
    :calls(place, times, count) => for _ in 0..count {
      choice = @choose(sizes[place])
      method = choice.method
      chosen.push(method)
      @report(choice, times[method])
    }
    :unreported(place) => chosen.push(@choose(sizes[place]).method)
    :record(place, method, nanos) => @record(method, sizes[place], nanos)
    :freeze => @freeze()
    :thaw => @thaw()
    :restore_boundary(place) => @restore(
      `{"version":1,"is_frozen":false,"stretches":[{"from":0,"method":"b"},{"from":`
        + "{sizes[place]}"
        + `,"method":"c"}]}`
    )
    :restart => {}
  }

  chosen
}

test "whatever it has been through, a finder that's restarted is the one that never stopped" (
  steps: Steps,
  min_timings: Which,
  initial_allowance: Time,
  allowance_percent: Percent,
) {
  fresh = Finder.new(["a", "b", "c"].map(name => Method { name }), Settings {
    min_timings: min_timings + 1,
    trial_every: 2,
    initial_allowance,
    allowance_percent,
  })

  var unbroken = copy fresh, restarted = copy fresh
  for step in steps + [:restart] {
    if step is :restart {
      exported = restarted.to_json()
      restarted = copy fresh
      restarted.resume(exported)
    }

    expect restarted.take_step(step) == unbroken.take_step(step)
    expect restarted.allowance == unbroken.allowance and restarted.is_frozen == unbroken.is_frozen
    expect restarted.learner == unbroken.learner
    expect restarted.rng.stand_in() == unbroken.rng.stand_in()
  }
}
