// Finds the fewest equal pulses that a bar can be counted in.
part specs/pulse, proofs/pulse

import ./fraction { Fraction }

// Nobody could count this many, and stopping here keeps the arithmetic within an Int.
pub const max_pulses = 1_000_000

pub type Pulses = Int where 1 <= it <= max_pulses

// Returns the least count that puts every time on a pulse, or none if that's over `max_pulses`.
pub fn fewest_pulses(times: [Fraction]) -> Pulses? {
  claim if result is some(pulses) { fits_all(times, pulses) }
  claim every other: Int {
    if fits_all(times, other) { other >= (result else (max_pulses + 1)) }
  }

  var pulses = 1
  for time in times {
    // Every count that fits is a multiple of this one, so none is smaller.
    invariant every other: Int {
      if fits_all(times, other) { other % pulses == 0 }
    }

    finer = refine(pulses, time)
    if finer > max_pulses { return none }
    pulses = finer
  }

  pulses
}

// Returns the least multiple of `pulses` that has a pulse at `time`.
fn refine(pulses: Int, time: Fraction) -> Int {
  require pulses >= 1
  claim result >= 1 and result % pulses == 0 and is_on_pulse(time, result)
  claim every other: Int {
    if other >= 1 and other % pulses == 0 and is_on_pulse(time, other) { other % result == 0 }
  }

  common = (time.top * pulses).gcd(time.bottom)
  prove every other: Int {
    if other >= 1 and other % pulses == 0 and is_on_pulse(time, other) {
      other % (pulses * (time.bottom / common)) == 0
    }
  } by {
    refinement_is_least(time, pulses, common, other)
  }

  pulses * (time.bottom / common)
}
