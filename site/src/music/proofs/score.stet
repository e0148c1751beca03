part of score

proof fn tones_cover_singing(lane: Lane, time: Fraction) {
  require sound_as_written(lane.tones, lane.cells, lane.held_over)
  claim (any tone in lane.tones { covers(tone.interval, time) })
    == any pitch: Pitch { sings(lane.cells, lane.held_over, pitch, time) }

  prove every tone in lane.tones {
    if covers(tone.interval, time) { sings(lane.cells, lane.held_over, tone.pitch, time) }
  }
}

spec fn fits(interval: Interval, pulses: Int) -> Bool {
  is_on_pulse(interval.from, pulses) and is_on_pulse(interval.to, pulses)
}

proof fn tones_are_counted(lane: Lane, pulses: Int) {
  require follows_ties(lane)
  claim is_counted_by(lane, pulses) == every tone in lane.tones { fits(tone.interval, pulses) }
}

proof fn same_time_is_on_pulse(a: Fraction, b: Fraction, pulses: Int) {
  require is_same(a, b) and pulses >= 1 and is_on_pulse(a, pulses)
  claim is_on_pulse(b, pulses)

  count = a.top * pulses / a.bottom
  prove b.top * pulses * a.bottom == count * b.bottom * a.bottom
}

// Each is the length of one bar's pulse, as a share of a song that lasts this many steps.
spec fn are_shares_of(shares: [Fraction], bars: [ScoredBar], steps: Int) -> Bool {
  shares.size == bars.size and every i, bar in bars {
    bar.pulses is some(count) and shares[i].top == bar.steps and shares[i].bottom == count * steps
  }
}

// A pulse that counts every bar cuts the whole song into a count that fits every share.
proof fn whole_song_is_counted(bars: [ScoredBar], shares: [Fraction], pulse: Fraction) {
  spec steps = bars.sum(bar => Int(bar.steps))

  require bars.size >= 1 and are_shares_of(shares, bars, steps) and counts_the_song(pulse, bars)

  claim steps * pulse.bottom % pulse.top == 0
  claim fits_all(shares, steps * pulse.bottom / pulse.top)

  pulses_add_up(bars, pulse)
  total = steps * pulse.bottom / pulse.top
  prove every i in 0..shares.size { is_on_pulse(shares[i], total) } by {
    if bars[i].pulses is some(count) {
      within = bars[i].steps * pulse.bottom / (count * pulse.top)
      prove bars[i].steps * total == within * (count * steps)
    }
  }
}

proof fn pulses_add_up(bars: [ScoredBar], pulse: Fraction) {
  require counts_the_song(pulse, bars)
  decreases bars.size
  claim bars.sum(bar => Int(bar.steps)) * pulse.bottom % pulse.top == 0

  if bars.last() is some(last) and last.pulses is some(count) {
    earlier = bars[..bars.size - 1]
    pulses_add_up(earlier, pulse)

    // The pulses in the earlier bars, and those in each of the last bar's own, are whole numbers.
    before = earlier.sum(bar => Int(bar.steps)) * pulse.bottom / pulse.top
    within = last.steps * pulse.bottom / (count * pulse.top)
    prove bars.sum(bar => Int(bar.steps)) * pulse.bottom == (before + within * count) * pulse.top
  }
}

proof fn enters_as_written(cells: [Cell], line: Line, time: Fraction) {
  require lays_out(cells, line)
  claim enters_at(cells, time) == begins_a_note(line, time)
}
