// Finds the silences that are long enough to breathe in.
import ./faithful { are_the_gaps }
import ./fraction { BarTime, Fraction }
import ./score { ScoredBar }
import ./silences { are_the_cues, are_the_marks }
import ./singing { Interval }
import ./song { Tempo, max_bars }

pub data Place { bar: Int, time: BarTime }

// It includes `from`, and stops just short of `to`.
pub data Stretch { from: Place, to: Place }

// `interval` is as much of a breath as falls in one bar, and `whole_steps` is the length of it all.
pub data Breath { interval: Interval, begins_here: Bool, whole_steps: Fraction }

spec fn have_true_gaps(bars: [ScoredBar]) -> Bool {
  every bar in bars { are_the_gaps(bar.gaps, bar.lanes) }
}

pub fn breaths_in(bars: [ScoredBar], bar: Int, tempo: Tempo) -> List<Breath> {
  require 0 <= bar < bars.size <= max_bars
  claim if have_true_gaps(bars) { are_the_marks(result, bars, bar, tempo) }
  claim if have_true_gaps(bars) { are_the_cues(result, bars, bar, tempo) }

  bars[bar].gaps.map(gap => Breath {
    interval: gap,
    begins_here: true,
    whole_steps: gap.length().times(bars[bar].steps),
  })
}
