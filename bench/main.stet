// Measures what the finder itself adds to a call, apart from reading the clock.
import clock { FineClock }
import crossover { Finder, Method }
import random

const calls = 20_000_000

fn measure(title: Str, edit finder: Finder, sizes: [Int]) {
  started = FineClock.nanos()
  for call in 0..calls {
    size = sizes[call & 4095]
    choice = finder.choose(size)
    nanos = if choice.method == 0 { size * size } else { 100 * size }
    finder.report(choice, nanos + (call & 15))
  }

  each_call = F64(FineClock.nanos() - started) / F64(calls)
  Console.print("{title}: {each_call.to_fixed(1)} ns a call ({finder})")
}

fn main() {
  var rng = random.new(1)
  spread = List.filled_by(4096, _ => (2.0).pow(20.0 * rng.float()).to_int_clamped(1, 1 << 20))
  var finder = Finder.new([Method { name: "quadratic" }, Method { name: "linear", guess_from: 16 }])
  measure("sizes up to a million", edit finder, spread)
  measure("one size, at the crossover", edit finder, List.filled(4096, 100))
  finder.freeze()
  measure("frozen", edit finder, spread)
}
