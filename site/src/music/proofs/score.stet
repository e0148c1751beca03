part of score

proof fn tones_cover_singing(lane: Lane, time: Fraction) {
  require sound_as_written(lane.tones, lane.cells, lane.held_over)
  claim (any tone in lane.tones { covers(tone.interval, time) })
    == any pitch: Pitch { sings(lane.cells, lane.held_over, pitch, time) }

  prove every tone in lane.tones {
    if covers(tone.interval, time) { sings(lane.cells, lane.held_over, tone.pitch, time) }
  }
}

spec fn fits(interval: Interval, pulses: Int) -> Bool {
  is_on_pulse(interval.from, pulses) and is_on_pulse(interval.to, pulses)
}

proof fn tones_are_counted(lane: Lane, pulses: Int) {
  require follows_ties(lane)
  claim is_counted_by(lane, pulses) == every tone in lane.tones { fits(tone.interval, pulses) }

  prove is_on_pulse(lane.cells[0].span.start(), pulses)
}

proof fn same_time_is_on_pulse(a: Fraction, b: Fraction, pulses: Int) {
  require is_same(a, b) and pulses >= 1 and is_on_pulse(a, pulses)
  claim is_on_pulse(b, pulses)

  count = a.top * pulses / a.bottom
  prove b.top * pulses * a.bottom == count * b.bottom * a.bottom
  prove b.top * pulses == count * b.bottom
}
