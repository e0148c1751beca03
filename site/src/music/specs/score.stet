// Says what it is for a scored bar to be true to the song that was written.
part of score

pub spec fn is_true_to(bar: ScoredBar, bars: [Bar], index: Int) -> Bool {
  0 <= index < bars.size
    and bar.index == index
    and bar.steps == bars[index].steps
    and bar.lanes.size == 4
    and (every voice: Voice { is_lane_of(bar.lanes[Int(voice)], bars, index, voice) })
    and are_the_entries(bar.entries, bar.lanes.map(lane => lane.cells))
    and are_the_gaps(bar.gaps, bar.lanes)
    and is_the_pulse(bar.pulses, bar.lanes)
}

pub spec fn is_lane_of(lane: Lane, bars: [Bar], index: Int, voice: Voice) -> Bool {
  require 0 <= index < bars.size

  lane.voice == voice
    and lane.held_over == held_into(bars, index, voice)
    and shows_line(lane, bars[index].lines[Int(voice)])
    and follows_ties(lane)
}

// What the voice is singing as it comes to a bar.
pub spec fn held_into(bars: [Bar], index: Int, voice: Voice) -> Pitch? {
  decreases index

  if not 0 < index <= bars.size { return none }
  sounds = sounds_in(bars[index - 1].lines[Int(voice)].beats)
  pitch_after(sounds, sounds.size, held_into(bars, index - 1, voice))
}

pub spec fn shows_line(lane: Lane, line: Line) -> Bool {
  lays_out(lane.cells, line) and outlines(lane.groups, line.beats, whole_bar)
}

pub spec fn follows_ties(lane: Lane) -> Bool {
  fills(lane.cells, whole_bar)
    and sound_as_written(lane.tones, lane.cells, lane.held_over)
    and begin_as_written(lane.tones, lane.cells)
    and end_as_written(lane.tones, lane.cells, lane.held_over)
    and end_as_the_bar_does(lane.tones, lane.cells, lane.held_over)
}

// This goes by the outline alone, and by nothing that the code works out.
pub spec fn begins_a_note(line: Line, time: Fraction) -> Bool {
  any path: List<Int> {
    sound_at(line.beats, path) is some(:note(_))
      and starts_at(time_due(line.beats, Time { from: 0, to: 1, ticks: 1 }, path), time)
  }
}

pub spec fn starts_at(due: Time, time: Fraction) -> Bool {
  due.from * time.bottom == time.top * due.ticks
}

pub spec fn anyone_sings(lanes: [Lane], time: Fraction) -> Bool {
  any lane in lanes {
    any pitch: Pitch { sings(lane.cells, lane.held_over, pitch, time) }
  }
}

// A moment of the bar is in a gap exactly when nobody is singing.
pub spec fn are_the_gaps(gaps: [Interval], lanes: [Lane]) -> Bool {
  are_apart(gaps) and every time: Fraction {
    any_covers(gaps, time) == (time.top < time.bottom and not anyone_sings(lanes, time))
  }
}

// With the bar counted in this many pulses, each of the voice's notes begins and ends on one.
pub spec fn is_counted_by(lane: Lane, pulses: Int) -> Bool {
  every at, cell in lane.cells {
    (if cell.sound is :note(_) { is_on_pulse(cell.span.start(), pulses) })
      and if is_release(lane.cells, at, lane.held_over) { is_on_pulse(cell.span.end(), pulses) }
  }
}

pub spec fn counts_everyone(pulses: Int, lanes: [Lane]) -> Bool {
  pulses >= 1 and every lane in lanes { is_counted_by(lane, pulses) }
}

// It's the least count that fits every voice. It's none only if that's over a million.
pub spec fn is_the_pulse(pulses: Pulses?, lanes: [Lane]) -> Bool {
  (if pulses is some(count) { count <= 1_000_000 and counts_everyone(count, lanes) })
    and every other: Int {
      if counts_everyone(other, lanes) { other >= (pulses else 1_000_001) }
    }
}

// The pulse, which is in steps, goes a whole number of times into each bar's own.
pub spec fn counts_the_song(pulse: Fraction, bars: [ScoredBar]) -> Bool {
  pulse.top >= 1 and every bar in bars {
    bar.pulses is some(count) and bar.steps * pulse.bottom % (count * pulse.top) == 0
  }
}

// It's the longest that counts the song. It's none only if the song would have over a million.
pub spec fn is_the_common_pulse(pulse: Fraction?, bars: [ScoredBar]) -> Bool {
  steps = bars.sum(bar => Int(bar.steps))
  (if pulse is some(found) { counts_the_song(found, bars) }) and every other: Fraction {
    if counts_the_song(other, bars) {
      if pulse is some(found) {
        not is_less(found, other)
      } else {
        steps * other.bottom > 1_000_000 * other.top
      }
    }
  }
}
