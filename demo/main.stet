// Finds where merge sort overtakes insertion sort on this machine, starting from a bad guess. Then
// it saves what it learned, and restores it as a frozen table.
import clock { FineClock }
import crossover { Finder, Method }
import random

type Sort = insertion | merge

fn new_finder() -> Finder {
  // These are in the order of Sort's cases.
  Finder.new([Method { name: "insertion" }, Method { name: "merge", guess_from: 4 }])
}

// This is all that a library has to do on each call. Returns whether the call was a trial.
fn sort(edit finder: Finder, edit items: [Int]) -> Bool {
  choice = finder.choose(items.size)
  is_trial = choice.is_trial()
  started = FineClock.nanos()
  match Sort.all[choice.method] {
    :insertion => insertion_sort(edit items)
    :merge => merge_sort(edit items)
  }

  finder.report(choice, FineClock.nanos() - started)
  is_trial
}

fn insertion_sort(edit items: [Int]) {
  for next in 1..items.size {
    item = items[next]
    var at = next
    while at > 0 and items[at - 1] > item {
      items[at] = items[at - 1]
      at -= 1
    }

    items[at] = item
  }
}

fn merge_sort(edit items: [Int]) {
  decreases items.size

  if items.size < 2 { return }
  middle = items.size / 2
  merge_sort(edit items[..middle])
  merge_sort(edit items[middle..])

  left = copy items[..middle]
  var right = middle, out = 0
  for item in left {
    while right < items.size and items[right] < item {
      items[out] = items[right]
      out += 1
      right += 1
    }

    items[out] = item
    out += 1
  }
}

fn main() {
  var finder = new_finder(), rng = random.new(1), trials = 0
  Console.print("the guess: {finder}")
  for call in 1..=100_000 {
    size = (2.0).pow(11.0 * rng.float()).to_int_clamped(1, 2048)
    var items = List.filled_by(size, _ => rng.below(1_000_000))
    if sort(edit finder, edit items) { trials += 1 }
    if not items.is_sorted() { panic("both methods sort") }
    if call is 1000 | 3000 | 10_000 | 30_000 | 100_000 {
      Console.print("after {call.with_commas()} sorts and {trials.with_commas()} trials: {finder}")
    }
  }

  finder.freeze()
  var next_run = new_finder()
  next_run.restore(finder.to_json())
  Console.print("restored, and frozen: {next_run}")
}
