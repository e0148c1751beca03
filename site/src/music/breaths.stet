// Finds the silences that are long enough to breathe in.
import ./faithful { are_the_gaps }
import ./fraction { BarTime, Fraction }
import ./score { ScoredBar }
import ./silences { are_the_cues, are_the_marks }
import ./singing { Interval }
import ./song { Tempo, max_bars }

// It's in seconds.
const shortest_breath = Fraction(1, 5)

pub data Place { bar: Int, time: BarTime }

// It includes `from`, and stops just short of `to`.
pub data Stretch { from: Place, to: Place }

// `interval` is as much of a breath as falls in one bar, and `whole_steps` is the length of it all.
pub data Breath { interval: Interval, begins_here: Bool, whole_steps: Fraction }

spec fn have_true_gaps(bars: [ScoredBar]) -> Bool {
  every bar in bars { are_the_gaps(bar.gaps, bar.lanes) }
}

pub fn breaths_in(bars: [ScoredBar], bar: Int, tempo: Tempo) -> List<Breath> {
  require 0 <= bar < bars.size <= max_bars
  claim if have_true_gaps(bars) { are_the_marks(result, bars, bar, tempo) }
  claim if have_true_gaps(bars) { are_the_cues(result, bars, bar, tempo) }
  claim never panics

  var breaths = List<Breath>()
  for at, gap in bars[bar].gaps {
    silence = silence_around(bars, bar, at)
    whole_steps = length_of(silence, bars)
    if is_long_enough(whole_steps, tempo) {
      breaths.push(Breath { interval: gap, begins_here: silence.from.bar == bar, whole_steps })
    }
  }

  breaths
}

fn is_long_enough(steps: Fraction, tempo: Tempo) -> Bool {
  i128(steps.top) * 60 * shortest_breath.bottom >= i128(steps.bottom) * tempo * shortest_breath.top
}

// Returns the whole silence that one of a bar's gaps is part of.
fn silence_around(bars: [ScoredBar], bar: Int, at: Int) -> Stretch {
  Stretch { from: start_of_silence(bars, bar, at), to: end_of_silence(bars, bar, at) }
}

fn start_of_silence(bars: [ScoredBar], bar: Int, at: Int) -> Place {
  time = bars[bar].gaps[at].from
  if time.top == 0
      and bars.get(bar - 1) is some(before)
      and before.gaps.last() is some(gap)
      and gap.to.top == gap.to.bottom {
    return start_of_silence(bars, bar - 1, before.gaps.size - 1)
  }

  Place { bar, time }
}

fn end_of_silence(bars: [ScoredBar], bar: Int, at: Int) -> Place {
  time = bars[bar].gaps[at].to
  if time.top == time.bottom
      and bars.get(bar + 1) is some(after)
      and after.gaps.first() is some(gap)
      and gap.from.top == 0 {
    return end_of_silence(bars, bar + 1, 0)
  }

  Place { bar, time }
}

// It's in steps.
fn length_of(stretch: Stretch, bars: [ScoredBar]) -> Fraction {
  (from, to) = (steps_until(stretch.from, bars), steps_until(stretch.to, bars))
  Fraction(to.top * from.bottom - from.top * to.bottom, to.bottom * from.bottom)
}

fn steps_until(place: Place, bars: [ScoredBar]) -> Fraction {
  earlier = bars[..place.bar].sum(bar => Int(bar.steps))
  Fraction(earlier * place.time.bottom + bars[place.bar].steps * place.time.top, place.time.bottom)
}
