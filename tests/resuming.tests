// A program that exports at the end of each run, and carries on from that in the next.
import crossover { Finder, Nanos, Settings }
import ./helpers {
  cpu_and_gpu, fixed, next_call, next_trial, race, record_many, resumed, run, saved_table, small,
  trials_offered, unguessed, with_names,
}

test "runs that are each too short to afford a trial still learn, as one long run does" {
  fresh = unguessed()
  nanos: List<Nanos> = [500_000_000, 1_000_000_000]
  var unbroken = copy fresh, restarted = copy fresh
  for _ in 0..200 {
    for _ in 0..50 {
      expect run(edit restarted, 1000, nanos, 1) == run(edit unbroken, 1000, nanos, 1)
    }

    restarted = resumed(fresh, restarted)
  }

  expect "{restarted}" == "0-1023 small, 1024+ large"
}

// Its one trial has overdrawn the allowance by 40 ms.
fn in_debt() -> Finder {
  var finder = cpu_and_gpu(fixed)
  record_many(edit finder, small, 100, 1000)
  finder.report(next_trial(edit finder, 100), 50_001_000)
  finder
}

test "a debt is carried to the next run" {
  finder = resumed(cpu_and_gpu(fixed), in_debt())
  expect finder.allowance_left() == -40_000_000
  expect trials_offered(finder, 100, 10_000) == 0
}

test "a debt isn't carried by a restore" {
  var finder = cpu_and_gpu(fixed)
  finder.restore(in_debt().to_json())
  expect finder.allowance_left() == 10_000_000
}

test "a trial that's unreported at the export stays charged" {
  var finder = cpu_and_gpu(fixed)
  record_many(edit finder, small, 100, 1000)
  _ = next_trial(edit finder, 100)
  expect resumed(cpu_and_gpu(fixed), finder).allowance_left() == 10_000_000 - 1000
}

test "a file that has no allowance is just restored" {
  var (finder, allowance) = each((cpu_and_gpu(fixed), 10_000_000), (in_debt(), -40_000_000))
  finder.resume(saved_table([(0, "gpu")]))
  expect "{finder}" == "0+ gpu" and finder.allowance_left() == allowance
}

test "a refused file changes nothing, not even the allowance" {
  var finder = with_names(["cpu"], fixed)
  had = finder.to_json()
  expect finder.resume(in_debt().to_json()) fails :unknown_method("gpu")
  expect finder.resume(`{"version":2,"table":[]}`) fails :unknown_version(2)
  expect finder.resume(`{"version":1,"table":[]}`) fails :malformed(_)
  expect finder.resume(`{"table":[]}`) fails :malformed(_)
  expect finder.allowance_left() == 10_000_000 and finder.to_json() == had
}

test "a frozen finder stays frozen" {
  var finder = cpu_and_gpu(fixed)
  finder.freeze()
  expect resumed(finder, in_debt()).is_frozen
}

test "no allowance in a file can make a later call overflow" {
  var finder = cpu_and_gpu(Settings { allowance_percent: 100 })
  record_many(edit finder, small, 100, 1000)
  (hundredths, is_trial) = each((i128.max_value(), false), (i128.min_value(), true))
  choice = if is_trial { next_trial(edit finder, 100) } else { next_call(edit finder, 100) }
  finder.resume(in_debt().to_json().replace("-4000000000", "{hundredths}"))
  finder.report(choice, Int.max_value())
  expect (finder.allowance_left() > 0) == (hundredths > 0)
  expect finder.allowance_left().abs() > Int.max_value()
}

test "a trial is priced by the exporter's pace after a resume, and by its median after a restore" {
  var last = cpu_and_gpu(fixed), finder = cpu_and_gpu(fixed)
  record_many(edit last, small, 100, 5000)
  record_many(edit last, small, 100, 1000, times: 100)
  (is_resumed, pace) = each((true, 1000), (false, 5000))
  if is_resumed { finder.resume(last.to_json()) } else { finder.restore(last.to_json()) }
  _ = next_trial(edit finder, 100)
  expect finder.allowance_left() == 10_000_000 - pace
}

test "a band that an earlier release's boundary cut stays cut, after the boundary has moved on" {
  var unbroken = cpu_and_gpu(fixed)
  unbroken.restore(saved_table([(0, "cpu"), (100, "gpu")]))
  race(edit unbroken, 104, [100, 200])
  var restarted = resumed(cpu_and_gpu(fixed), unbroken)
  race(edit unbroken, 100, [200, 100])
  race(edit restarted, 100, [200, 100])
  expect "{unbroken}" == "0-99 cpu, 100-103 gpu, 104-111 cpu, 112+ gpu"
  expect "{restarted}" == "{unbroken}"
}
