part of score

// A voice is shown entering just when it has a note written to begin at exactly that time.
pub proof fn entries_are_as_written(bars: [Bar], index: Int, entry: Entry, voice: Voice) {
  require 0 <= index < bars.size

  spec line = bars[index].lines[Int(voice)]

  claim if score_of(bars) returns scored and scored[index].entries.has(entry) {
    entry.voices.has(voice) == begins_a_note(line, entry.time)
  }

  if score_of(bars) returns scored {
    enters_as_written(scored[index].lanes[Int(voice)].cells, line, entry.time)
  }
}

// Nobody is told to breathe in the middle of a note that's written for them.
pub proof fn no_gap_cuts_a_note(bars: [Bar], index: Int, voice: Voice, cell: Cell, time: Fraction) {
  require 0 <= index < bars.size and cell.sound is :note(_) and is_during(time, cell)

  spec beats = bars[index].lines[Int(voice)].beats

  require sound_at(beats, cell.path) == cell.sound and is_on_time(cell, beats, whole_bar)

  claim if score_of(bars) returns scored { not any_covers(scored[index].gaps, time) }

  if score_of(bars) returns scored and cell.sound is :note(note) {
    lane = scored[index].lanes[Int(voice)]
    cells_are_as_written(lane.cells, bars[index].lines[Int(voice)], cell)
    prove sings(lane.cells, lane.held_over, note.pitch, time)
  }
}

// No entry is called between two counts.
pub proof fn entries_fall_on_counts(bars: [Bar], index: Int, entry: Entry) {
  require 0 <= index < bars.size

  claim if score_of(bars) returns scored and scored[index].pulses is some(pulses) {
    if scored[index].entries.has(entry) { is_on_pulse(entry.time, pulses) }
  }

  if score_of(bars) returns scored
      and scored[index].pulses is some(pulses)
      and scored[index].entries.has(entry) {
    lane = scored[index].lanes[Int(entry.voices[0])]
    prove enters_at(lane.cells, entry.time) and is_counted_by(lane, pulses)
    prove every cell in lane.cells {
      if cell.sound is :note(_) and is_same(cell.span.start(), entry.time) {
        is_on_pulse(entry.time, pulses)
      }
    } by {
      same_time_is_on_pulse(cell.span.start(), entry.time, pulses)
    }
  }
}

proof fn tones_cover_singing(lane: Lane, time: Fraction) {
  require sound_as_written(lane.tones, lane.cells, lane.held_over)
  claim (any tone in lane.tones { covers(tone.interval, time) })
    == any pitch: Pitch { sings(lane.cells, lane.held_over, pitch, time) }

  prove every tone in lane.tones {
    if covers(tone.interval, time) { sings(lane.cells, lane.held_over, tone.pitch, time) }
  }
}

spec fn fits(interval: Interval, pulses: Int) -> Bool {
  is_on_pulse(interval.from, pulses) and is_on_pulse(interval.to, pulses)
}

proof fn tones_are_counted(lane: Lane, pulses: Int) {
  require follows_ties(lane)
  claim is_counted_by(lane, pulses) == every tone in lane.tones { fits(tone.interval, pulses) }
}

proof fn same_time_is_on_pulse(a: Fraction, b: Fraction, pulses: Int) {
  require is_same(a, b) and pulses >= 1 and is_on_pulse(a, pulses)
  claim is_on_pulse(b, pulses)

  count = a.top * pulses / a.bottom
  prove b.top * pulses * a.bottom == count * b.bottom * a.bottom
}

// Each is the length of one bar's pulse, as a share of a song that lasts this many steps.
spec fn are_shares_of(shares: [Fraction], bars: [ScoredBar], steps: Int) -> Bool {
  shares.size == bars.size and every i, bar in bars {
    bar.pulses is some(count) and shares[i].top == bar.steps and shares[i].bottom == count * steps
  }
}

// A pulse that counts every bar cuts the whole song into a count that fits every share.
proof fn whole_song_is_counted(bars: [ScoredBar], shares: [Fraction], pulse: Fraction) {
  spec steps = bars.sum(bar => Int(bar.steps))

  require bars.size >= 1 and are_shares_of(shares, bars, steps) and counts_the_song(pulse, bars)

  claim steps * pulse.bottom % pulse.top == 0
  claim fits_all(shares, steps * pulse.bottom / pulse.top)

  pulses_add_up(bars, pulse)
  total = steps * pulse.bottom / pulse.top
  prove every i in 0..shares.size { is_on_pulse(shares[i], total) } by {
    if bars[i].pulses is some(count) {
      within = bars[i].steps * pulse.bottom / (count * pulse.top)
      prove bars[i].steps * total == within * (count * steps)
    }
  }
}

proof fn pulses_add_up(bars: [ScoredBar], pulse: Fraction) {
  require counts_the_song(pulse, bars)
  decreases bars.size
  claim bars.sum(bar => Int(bar.steps)) * pulse.bottom % pulse.top == 0

  if bars.last() is some(last) and last.pulses is some(count) {
    earlier = bars[..bars.size - 1]
    pulses_add_up(earlier, pulse)

    // The pulses in the earlier bars, and those in each of the last bar's own, are whole numbers.
    before = earlier.sum(bar => Int(bar.steps)) * pulse.bottom / pulse.top
    within = last.steps * pulse.bottom / (count * pulse.top)
    prove bars.sum(bar => Int(bar.steps)) * pulse.bottom == (before + within * count) * pulse.top
  }
}

proof fn enters_as_written(cells: [Cell], line: Line, time: Fraction) {
  require lays_out(cells, line)
  claim enters_at(cells, time) == begins_a_note(line, time)
}
