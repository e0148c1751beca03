// What the views that draw time to scale have in common: where a time falls, and which pulses are
// numbered.
import ./music/figures { Figure }
import ./music/fraction { BarTime, Fraction }
import ./music/score { ScoredBar }

// Beyond this many pulses in a figure, only those with a shared entry are numbered.
const most_numbered_pulses = 36

pub fn percent(share: Fraction) -> F64 { (share.to_float() * 100_000.0).round() / 1000.0 }

pub fn is_numbered_in_full(figure: Figure) -> Bool {
  figure.pulses is some(pulses) and pulses <= most_numbered_pulses
}

pub fn numbered_times(bar: ScoredBar, figure: Figure) -> List<BarTime> {
  pulses = figure.pulses else return []
  if is_numbered_in_full(figure) { return figure.divided_in(pulses) }
  figure.entries(bar).map(entry => entry.time)
}

pub data Numeral { time: BarTime, text: Text }

pub fn numerals_of(bar: ScoredBar, figure: Figure) -> List<Numeral> {
  numbered_times(bar, figure)
    .filter_map(time => Numeral { time, text: "{try figure.pulse_at(time)}" })
}
