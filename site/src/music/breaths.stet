// Finds the silences that are long enough to breathe in.
part specs/breaths, proofs/breaths

import ./fraction { BarTime, Fraction, is_less, is_same, order_is_linear }
import ./score { ScoredBar, anyone_sings, are_the_gaps, score_of }
import ./singing { Interval, any_covers, are_apart, covers }
import ./song { Song, Tempo, max_bars, max_steps }

// It's in seconds.
const shortest_breath = Fraction(1, 5)

pub data Place { bar: Int, time: BarTime }

// It includes `from`, and stops just short of `to`.
pub data Stretch { from: Place, to: Place }

// `interval` is as much of a breath as falls in one bar, and `whole_steps` is the length of it all.
pub data Breath { interval: Interval, begins_here: Bool, whole_steps: Fraction }

pub fn breaths_in(bars: [ScoredBar], bar: Int, tempo: Tempo) -> List<Breath> {
  require 0 <= bar < bars.size <= max_bars
  claim if have_true_gaps(bars) { are_the_marks(result, bars, bar, tempo) }
  claim if have_true_gaps(bars) { are_the_cues(result, bars, bar, tempo) }
  claim never panics except ["deep recursion"]

  var breaths = List<Breath>()
  gaps = bars[bar].gaps
  for at in 0..gaps.size {
    invariant every breath in breaths {
      any i in 0..at {
        breath.interval == gaps[i] and is_verdict(some(breath), gaps[i], bars, bar, tempo)
      }
    }

    if breath_at(bars, bar, at, tempo) is some(breath) { breaths.push(breath) }
  }

  proof if have_true_gaps(bars) { verdicts_add_up(breaths, bars, bar, tempo) }
  breaths
}

fn breath_at(bars: [ScoredBar], bar: Int, at: Int, tempo: Tempo) -> Breath? {
  proved require is_a_gap(bars, bar, at) and bars.size <= max_bars
  claim if result is some(breath) { breath.interval == bars[bar].gaps[at] }
  claim is_verdict(result, bars[bar].gaps[at], bars, bar, tempo)

  silence = silence_around(bars, bar, at)
  whole_steps = length_of(silence, bars)
  proof if have_true_gaps(bars) { its_silence_decides(bars, bar, at, silence, tempo) }
  if not is_long_enough(whole_steps, tempo) { return none }
  Breath { interval: bars[bar].gaps[at], begins_here: silence.from.bar == bar, whole_steps }
}

fn is_long_enough(steps: Fraction, tempo: Tempo) -> Bool {
  i128(steps.top) * 60 * shortest_breath.bottom >= i128(steps.bottom) * tempo * shortest_breath.top
}

// Returns the whole silence that one of a bar's gaps is part of.
fn silence_around(bars: [ScoredBar], bar: Int, at: Int) -> Stretch {
  proved require is_a_gap(bars, bar, at)
  claim is_in_song(result, bars)
    and reaches_back(result.from, bars, bar, at)
    and reaches_on(result.to, bars, bar, at)
  claim if have_true_gaps(bars) { is_whole_silence(result, bars) }

  Stretch { from: start_of_silence(bars, bar, at), to: end_of_silence(bars, bar, at) }
}

fn start_of_silence(bars: [ScoredBar], bar: Int, at: Int) -> Place {
  proved require is_a_gap(bars, bar, at)
  decreases bar
  claim reaches_back(result, bars, bar, at)
  claim if have_true_gaps(bars) { is_edge(result, bars) }
  claim if have_true_gaps(bars) {
    is_silent(Stretch { from: result, to: Place { bar, time: bars[bar].gaps[at].to } }, bars)
  }

  time = bars[bar].gaps[at].from
  if time.top == 0
      and bars.get(bar - 1) is some(before)
      and before.gaps.last() is some(gap)
      and gap.to.top == gap.to.bottom {
    return start_of_silence(bars, bar - 1, before.gaps.size - 1)
  }

  prove every other: Stretch {
    if have_true_gaps(bars) and is_silent(other, bars) {
      not runs_across(other, Place { bar, time })
    }
  } by {
    nothing_crosses_its_start(bars, bar, at, other)
  }

  Place { bar, time }
}

fn end_of_silence(bars: [ScoredBar], bar: Int, at: Int) -> Place {
  proved require is_a_gap(bars, bar, at)
  decreases bars.size - bar
  claim reaches_on(result, bars, bar, at)
  claim if have_true_gaps(bars) { is_edge(result, bars) }
  claim if have_true_gaps(bars) {
    is_silent(Stretch { from: Place { bar, time: bars[bar].gaps[at].from }, to: result }, bars)
  }

  time = bars[bar].gaps[at].to
  if time.top == time.bottom
      and bars.get(bar + 1) is some(after)
      and after.gaps.first() is some(gap)
      and gap.from.top == 0 {
    return end_of_silence(bars, bar + 1, 0)
  }

  prove every other: Stretch {
    if have_true_gaps(bars) and is_silent(other, bars) {
      not runs_across(other, Place { bar, time })
    }
  } by {
    nothing_crosses_its_end(bars, bar, at, other)
  }

  Place { bar, time }
}

// It's in steps.
fn length_of(stretch: Stretch, bars: [ScoredBar]) -> Fraction {
  proved require is_in_song(stretch, bars) and bars.size <= max_bars
  claim lasts(stretch, bars, result)

  proof time_goes_on(stretch.from, stretch.to, bars)
  (from, to) = (steps_until(stretch.from, bars), steps_until(stretch.to, bars))
  Fraction(to.top * from.bottom - from.top * to.bottom, to.bottom * from.bottom)
}

fn steps_until(place: Place, bars: [ScoredBar]) -> Fraction {
  proved require 0 <= place.bar < bars.size <= max_bars
  claim result.top == elapsed(place, bars).top and result.bottom == place.time.bottom
  claim result.top <= max_bars * max_steps * result.bottom

  earlier = bars[..place.bar].sum(bar => Int(bar.steps))
  Fraction(earlier * place.time.bottom + bars[place.bar].steps * place.time.top, place.time.bottom)
}
