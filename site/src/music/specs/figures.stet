// Says what it is for a bar's figures to fill it, to be cut where they should, and to be counted.
part of figures

// It's as much as the figures rely on, and `score_of` gives no other kind of bar.
pub spec fn is_scored(bar: ScoredBar) -> Bool {
  (every lane in bar.lanes { follows_ties(lane) }) and is_the_pulse(bar.pulses, bar.lanes)
}

// The figures run from the first step to the end of the last, with no gap and no overlap.
pub spec fn fill_the_bar(figures: [Figure], steps: Int) -> Bool {
  figures.size > 0
    and figures[0].span.from == 0
    and figures[figures.size - 1].span.to == steps
    and (every figure in figures { figure.span.ticks == steps })
    and every i in 1..figures.size { figures[i - 1].span.to == figures[i].span.from }
}

pub spec fn is_within(time: Fraction, span: Span) -> Bool {
  not is_less(time, span.start()) and is_less(time, span.end())
}

// A note of this voice, taken with its ties, begins or ends at this time.
pub spec fn is_note_edge(time: Fraction, lane: Lane) -> Bool {
  any at, cell in lane.cells {
    (cell.sound is :note(_) and time == cell.span.start())
      or (is_release(lane.cells, at, lane.held_over) and time == cell.span.end())
  }
}

pub spec fn is_whole_beat(beat: Span, lane: Lane) -> Bool {
  (any cell in lane.cells { cell.path.size == 1 and cell.span == beat })
    or any group in lane.groups { group.path.size == 1 and group.span == beat }
}

// The time is in the beat, or at one of its edges.
pub spec fn touches(time: Fraction, beat: Span) -> Bool {
  not is_less(time, beat.start()) and not is_less(beat.end(), time)
}

pub spec fn is_beat_off_the_steps(beat: Span, lane: Lane, steps: Int) -> Bool {
  is_whole_beat(beat, lane) and any time: Fraction {
    is_note_edge(time, lane) and not is_on_pulse(time, steps) and touches(time, beat)
  }
}

// The line that ends this step is strictly inside the beat.
pub spec fn is_inside(step: Int, steps: Int, beat: Span) -> Bool {
  beat.from * steps < step * beat.ticks < beat.to * steps
}

// A figure ends with each step, unless that's inside a beat that's off the steps.
pub spec fn are_cut_by_the_rule(figures: [Figure], bar: ScoredBar) -> Bool {
  every step in 1..=bar.steps {
    (any figure in figures { figure.span.to == step }) == not any lane in bar.lanes {
      any beat: Span {
        is_beat_off_the_steps(beat, lane, bar.steps) and is_inside(step, bar.steps, beat)
      }
    }
  }
}

// With the span cut into this many equal pulses, one of them begins at this time.
pub spec fn is_on_count(time: Fraction, span: Span, pulses: Int) -> Bool {
  (time.top * span.ticks - span.from * time.bottom) * pulses % (time.bottom * (span.to - span.from))
    == 0
}

pub spec fn counts_the_span(pulses: Int, span: Span, lanes: [Lane]) -> Bool {
  pulses >= 1 and every lane in lanes {
    every time: Fraction {
      if is_note_edge(time, lane) and is_within(time, span) { is_on_count(time, span, pulses) }
    }
  }
}

// It's the least count that fits every voice. It's none only if that's over a million.
pub spec fn has_its_count(figure: Figure, lanes: [Lane]) -> Bool {
  (if figure.pulses is some(count) {
    count <= 1_000_000 and counts_the_span(count, figure.span, lanes)
  })
    and every other: Int {
      if counts_the_span(other, figure.span, lanes) { other >= (figure.pulses else 1_000_001) }
    }
}
