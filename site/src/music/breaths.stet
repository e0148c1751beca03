// Finds what each voice is singing, and the places where none of them is.
import ./fraction { Fraction, is_less, order_is_linear }
import ./layout { Cell }
import ./solfa { Pitch }

// It includes `from`, and stops just short of `to`.
pub data Interval { from: Fraction, to: Fraction }

pub spec fn covers(interval: Interval, time: Fraction) -> Bool {
  not is_less(time, interval.from) and is_less(time, interval.to)
}

pub spec fn any_covers(intervals: [Interval], time: Fraction) -> Bool {
  any interval in intervals { covers(interval, time) }
}

pub fn Interval.length(self) -> Fraction {
  top = @to.top * @from.bottom - @from.top * @to.bottom
  Fraction(top, @from.bottom * @to.bottom).in_lowest_terms()
}

// A note together with the ties that hold it, as far as the end of its bar.
pub data Tone { interval: Interval, pitch: Pitch, is_held_over: Bool }

// `held_over` is what the voice was singing as the last bar ended. A tie after a rest is silent.
pub fn tones_of(cells: [Cell], held_over: Pitch?) -> List<Tone> {
  var tones = List<Tone>(), sounding = held_over
  for cell in cells {
    sounding = match cell.sound {
      :note(note) => note.pitch
      :rest => none
      :tie => sounding
    }

    pitch = sounding else continue
    if cell.sound is :tie and not tones.is_empty() {
      tones[tones.size - 1].interval.to = cell.span.end()
    } else {
      interval = Interval { from: cell.span.start(), to: cell.span.end() }
      tones.push(Tone { interval, pitch, is_held_over: cell.sound is :tie })
    }
  }

  tones
}

const whole_bar = Interval { from: Fraction(0, 1), to: Fraction(1, 1) }

// Returns what's left of a bar once all that's sung has been taken out.
pub fn breaths_between(sung: [Interval]) -> List<Interval> {
  // A moment of the bar is in a breath exactly when nobody is singing.
  claim every time: Fraction {
    any_covers(result, time) == (time.top < time.bottom and not any_covers(sung, time))
  }

  var gaps: List<Interval> = [whole_bar]
  for interval in sung { gaps = take_out(gaps, interval) }

  gaps
}

fn take_out(gaps: [Interval], sung: Interval) -> List<Interval> {
  claim every time: Fraction {
    any_covers(result, time) == (any_covers(gaps, time) and not covers(sung, time))
  }

  gaps.flat_map(gap => remains(gap, sung))
}

fn remains(gap: Interval, sung: Interval) -> List<Interval> {
  claim every time: Fraction {
    any_covers(result, time) == (covers(gap, time) and not covers(sung, time))
  }

  prove every a: Fraction, b: Fraction, c: Fraction {
    if is_less(a, c) { is_less(a, b) or is_less(b, c) }
  } by {
    order_is_linear(a, b, c)
  }

  before = Interval { ..gap, to: if sung.from.is_before(gap.to) { sung.from } else { gap.to } }
  after = Interval { ..gap, from: if gap.from.is_before(sung.to) { sung.to } else { gap.from } }
  [before, after].filter(piece => piece.from.is_before(piece.to))
}
