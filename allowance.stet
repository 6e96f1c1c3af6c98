// The time that trials may still waste.
import ./settings { Percent }
import ./timings { Nanos }

// It counts hundredths of a nanosecond, so that a percentage of even the shortest call isn't lost.
// A trial that runs over leaves it negative, and that debt is earned back before the next one.
pub type Allowance { pub readonly hundredths: i128 }

pub fn Allowance.new(initial: Nanos) -> Allowance {
  claim result.hundredths == 100 * initial

  Allowance { hundredths: i128(initial) * 100 }
}

// No run comes near this, which is over 10^19 years. A damaged file that went beyond it could leave
// no room for the next call's sum.
pub const most_hundredths: i128 = 1 << 126

pub fn Allowance.resumed(hundredths: i128) -> Allowance {
  claim if -most_hundredths <= hundredths <= most_hundredths { result.hundredths == hundredths }

  Allowance { hundredths: hundredths.clamp(-most_hundredths, most_hundredths) }
}

pub fn Allowance.nanos_left(self) -> i128 { @hundredths.floor_div(100) }

pub fn Allowance.earn(edit self, nanos: Nanos, percent: Percent) {
  claim @hundredths == old @hundredths + nanos * percent

  @add(i128(nanos) * percent)
}

pub fn Allowance.covers(self, nanos: Nanos) -> Bool { @hundredths >= i128(nanos) * 100 }

// Sets a trial's expected overhead aside, so that trials which overlap can't count on the same
// time. Returns false if there isn't that much.
pub fn Allowance.reserve(edit self, deposit: Nanos) -> Bool {
  claim result == (old @hundredths >= 100 * deposit)
  claim @hundredths == old @hundredths - if result { 100 * deposit } else { 0 }

  if not @covers(deposit) { return false }
  @add(i128(deposit) * -100)
  true
}

// Returns a trial's deposit, and charges its real overhead instead.
pub fn Allowance.settle(edit self, deposit: Nanos, overhead: Nanos) {
  claim @hundredths == old @hundredths + 100 * (deposit - overhead)

  @add(i128(deposit - overhead) * 100)
}

fn Allowance.add(edit self, hundredths: i128) {
  @hundredths = @hundredths.checked_add(hundredths) else panic("it takes 2^56 calls to overflow")
}
