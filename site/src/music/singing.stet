// Finds what each voice is singing, and the places where none of them is.
part specs/singing

import ./fraction { BarTime, Fraction, is_less, is_same, order_is_linear }
import ./layout { Cell, are_joined, cells_are_in_order, end_of, sounds_of }
import ./part { Sound }
import ./solfa { Pitch }

// It includes `from`, and stops just short of `to`.
pub data Interval { from: BarTime, to: BarTime } where from.is_before(to)

pub fn Interval.length(self) -> Fraction {
  claim never panics
  claim result.top * @from.bottom * @to.bottom
    == (@to.top * @from.bottom - @from.top * @to.bottom) * result.bottom

  top = @to.top * @from.bottom - @from.top * @to.bottom
  Fraction(top, @from.bottom * @to.bottom).in_lowest_terms()
}

// A note together with the ties that hold it, as far as the end of its bar.
pub data Tone { interval: Interval, pitch: Pitch, is_held_over: Bool }

// `held_over` is what the voice was singing as the last bar ended. A tie after a rest is silent.
pub fn tones_of(cells: [Cell], held_over: Pitch?) -> List<Tone> {
  proved require are_joined(cells)
  claim sound_as_written(result, cells, held_over)
  claim begin_as_written(result, cells)
  claim end_as_written(result, cells, held_over)
  claim end_as_the_bar_does(result, cells, held_over)

  var tones = List<Tone>(), sounding = held_over
  for done, cell in cells {
    invariant sounding == pitch_after(sounds_of(cells), done, held_over)
    invariant if done > 0 and sounding is some(pitch) {
      tones.size > 0
        and tones[tones.size - 1].pitch == pitch
        and tones[tones.size - 1].interval.to == cells[done - 1].span.end()
    }

    invariant begin_as_written(tones, cells[..done])
    invariant every pitch: Pitch, time: Fraction {
      (any tone in tones { tone.pitch == pitch and covers(tone.interval, time) })
        == any at in 0..done {
          is_during(time, cells[at]) and pitch_in(cells, at, held_over) == pitch
        }
    }

    invariant every i, tone in tones {
      (i == tones.size - 1 and sounding is not none) or any at in 0..done {
        is_release(cells, at, held_over) and tone.interval.to == cells[at].span.end()
      }
    }

    sounding = match cell.sound {
      :note(note) => note.pitch
      :rest => none
      :tie => sounding
    }

    pitch = sounding else continue
    if cell.sound is :tie and not tones.is_empty() {
      // The last tone now covers this cell too, and no earlier release was at its old end.
      spec before = tones
      prove done > 0 and not is_release(cells, done - 1, held_over)
      tones[tones.size - 1].interval = lengthen(tones[tones.size - 1].interval, cell)
      prove every sung: Pitch, time: Fraction {
        (any tone in tones { tone.pitch == sung and covers(tone.interval, time) })
          == ((any tone in before { tone.pitch == sung and covers(tone.interval, time) })
            or (sung == pitch and is_during(time, cell)))
      }

      prove every at in 0..done - 1 {
        cells[at].span.end() != before[before.size - 1].interval.to
      } by {
        cells_are_in_order(cells, at, done - 1)
      }
    } else {
      interval = Interval { from: cell.span.start(), to: cell.span.end() }
      tones.push(Tone { interval, pitch, is_held_over: cell.sound is :tie })
    }
  }

  tones
}

fn lengthen(held: Interval, tie: Cell) -> Interval {
  proved require is_same(held.to, tie.span.start())
  claim result.from == held.from and result.to == tie.span.end()
  claim every time: Fraction {
    covers(result, time) == (covers(held, time) or is_during(time, tie))
  }

  Interval { ..held, to: tie.span.end() }
}

const whole_bar = Interval { from: Fraction(0, 1), to: Fraction(1, 1) }

// Returns what's left of a bar once all that's sung has been taken out.
pub fn gaps_between(sung: [Interval]) -> List<Interval> {
  // A moment of the bar is in a gap exactly when nobody is singing.
  claim every time: Fraction {
    any_covers(result, time) == (time.top < time.bottom and not any_covers(sung, time))
  }

  claim are_apart(result)

  var gaps: List<Interval> = [whole_bar]
  for interval in sung { gaps = take_out(gaps, interval) }

  gaps
}

fn take_out(gaps: [Interval], sung: Interval) -> List<Interval> {
  claim every time: Fraction {
    any_covers(result, time) == (any_covers(gaps, time) and not covers(sung, time))
  }

  claim if are_apart(gaps) { are_apart(result) }

  var left = List<Interval>()
  for done, gap in gaps {
    invariant if are_apart(gaps) {
      are_apart(left) and every piece in left {
        every i in done..gaps.size { is_less(piece.to, gaps[i].from) }
      }
    }

    proof order_is_linear()
    left.append(remains(gap, sung))
  }

  left
}

fn remains(gap: Interval, sung: Interval) -> List<Interval> {
  claim every time: Fraction {
    any_covers(result, time) == (covers(gap, time) and not covers(sung, time))
  }

  claim are_apart(result)
  claim every piece in result {
    not is_less(piece.from, gap.from) and not is_less(gap.to, piece.to)
  }

  proof order_is_linear()
  var pieces = List<Interval>()
  if gap.from.is_before(sung.from) {
    pieces.push(Interval {
      ..gap,
      to: if sung.from.is_before(gap.to) { sung.from } else { gap.to },
    })
  }

  if sung.to.is_before(gap.to) {
    pieces.push(Interval {
      ..gap,
      from: if gap.from.is_before(sung.to) { sung.to } else { gap.from },
    })
  }

  pieces
}
