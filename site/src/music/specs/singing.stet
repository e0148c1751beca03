// Says what a voice is singing at each moment of a bar, once its ties have been followed, and what
// it is for tones and gaps to match that.
part of singing

// What's being sung after the first `count` sounds. `held_over` was being sung before any of them.
pub spec fn pitch_after(sounds: [Sound], count: Int, held_over: Pitch?) -> Pitch? {
  decreases count

  if not 0 < count <= sounds.size { return held_over }
  match sounds[count - 1] {
    :note(note) => note.pitch
    :rest => none
    :tie => pitch_after(sounds, count - 1, held_over)
  }
}

pub spec fn pitch_in(cells: [Cell], at: Int, held_over: Pitch?) -> Pitch? {
  pitch_after(sounds_of(cells), at + 1, held_over)
}

pub spec fn is_during(time: Fraction, cell: Cell) -> Bool {
  not is_less(time, cell.span.start()) and is_less(time, cell.span.end())
}

pub spec fn sings(cells: [Cell], held_over: Pitch?, pitch: Pitch, time: Fraction) -> Bool {
  any at in 0..cells.size {
    is_during(time, cells[at]) and pitch_in(cells, at, held_over) == pitch
  }
}

// A note stops as this cell ends, or else reaches the bar line.
pub spec fn is_release(cells: [Cell], at: Int, held_over: Pitch?) -> Bool {
  pitch_in(cells, at, held_over) is not none and cells.get(at + 1)?.sound != :tie
}

pub spec fn covers(interval: Interval, time: Fraction) -> Bool {
  not is_less(time, interval.from) and is_less(time, interval.to)
}

pub spec fn any_covers(intervals: [Interval], time: Fraction) -> Bool {
  any interval in intervals { covers(interval, time) }
}

// At each moment, the tones have just the pitch that the voice is singing.
pub spec fn sound_as_written(tones: [Tone], cells: [Cell], held_over: Pitch?) -> Bool {
  every pitch: Pitch, time: Fraction {
    (any tone in tones { tone.pitch == pitch and covers(tone.interval, time) })
      == sings(cells, held_over, pitch, time)
  }
}

// Each note begins a tone. No other tone begins, but for one that's held over the bar line.
pub spec fn begin_as_written(tones: [Tone], cells: [Cell]) -> Bool {
  (every cell in cells {
    if cell.sound is :note(_) {
      any tone in tones {
        not tone.is_held_over and tone.interval.from == cell.span.start()
      }
    }
  })
    and every tone in tones {
      any at in 0..cells.size {
        tone.interval.from == cells[at].span.start()
          and if tone.is_held_over {
            at == 0 and cells[at].sound is :tie
          } else {
            cells[at].sound is :note(_)
          }
      }
    }
}

// A tone ends wherever a note is let go, and nowhere else.
pub spec fn end_as_written(tones: [Tone], cells: [Cell], held_over: Pitch?) -> Bool {
  (every at in 0..cells.size {
    if is_release(cells, at, held_over) {
      any tone in tones { tone.interval.to == cells[at].span.end() }
    }
  })
    and every tone in tones {
      any at in 0..cells.size {
        is_release(cells, at, held_over) and tone.interval.to == cells[at].span.end()
      }
    }
}

// If the voice is singing as the bar ends, that's its last tone.
pub spec fn end_as_the_bar_does(tones: [Tone], cells: [Cell], held_over: Pitch?) -> Bool {
  if cells.size > 0 and pitch_in(cells, cells.size - 1, held_over) is some(pitch) {
    tones.last()?.pitch == pitch and tones.last()?.interval.to == end_of(cells)
  }
}

// They're in order, and no two touch, so one gap is never shown as two.
pub spec fn are_apart(gaps: [Interval]) -> Bool {
  every later in 0..gaps.size {
    every earlier in 0..later { is_less(gaps[earlier].to, gaps[later].from) }
  }
}
