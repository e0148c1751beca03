part of figures

// The score of any song is fit to be cut, so all of its figures have their counts.
pub proof fn a_song_has_its_counts(bars: [Bar], index: Int) {
  require 0 <= index < bars.size

  claim if score_of(bars) returns scored {
    is_scored(scored[index])
      and every figure in figures_of(scored[index]) { has_its_count(figure, scored[index].lanes) }
  }
}

// Each moment of a bar is in just one figure.
pub proof fn each_moment_has_one_figure(bar: ScoredBar, time: BarTime) {
  require time.top < time.bottom

  spec figures = figures_of(bar)

  claim any figure in figures { figure.holds(time) }
  claim every later in 0..figures.size {
    every earlier in 0..later {
      not (figures[earlier].holds(time) and figures[later].holds(time))
    }
  }

  one_is_reached(figures, bar.steps, time, figures.size - 1)
  prove every later in 0..figures.size {
    every earlier in 0..later { figures[earlier].span.to <= figures[later].span.from }
  }
}

// Nobody is given the same count as a note that they don't begin with, or another count than one
// that they do.
pub proof fn same_count_is_same_time(bar: ScoredBar, figure: Figure, a: BarTime, b: BarTime) {
  require is_scored(bar) and figures_of(bar).has(figure) and figure.pulses is not none
  require any lane in bar.lanes { is_note_edge(a, lane) }
  require any lane in bar.lanes { is_note_edge(b, lane) }
  require figure.holds(a)
  claim (figure.holds(b) and figure.pulse_at(a) == figure.pulse_at(b)) == is_same(a, b)

  if figure.holds(b)
      and figure.pulses is some(pulses)
      and figure.pulse_at(a) is some(first)
      and figure.pulse_at(b) is some(second) {
    prove is_on_count(a, figure.span, pulses) and is_on_count(b, figure.span, pulses)
    counts_tell_times(figure.span, pulses, a, first - 1, b, second - 1)
  }
}

// A figure that's the whole bar counts just as the bar does.
proof fn whole_bar_is_counted(bar: ScoredBar, whole: Figure) {
  require is_scored(bar) and whole.pulses == bar.pulses
  require whole.span.from == 0 and whole.span.to == whole.span.ticks
  claim has_its_count(whole, bar.lanes)

  prove every pulses: Int {
    counts_the_span(pulses, whole.span, bar.lanes) == counts_everyone(pulses, bar.lanes)
  } by {
    if pulses >= 1 {
      prove every time: Fraction {
        is_on_count(time, whole.span, pulses) == is_on_pulse(time, pulses)
      }
    }
  }
}

proof fn one_is_reached(figures: [Figure], steps: Int, time: Fraction, last: Int) {
  require fill_the_bar(figures, steps) and 0 <= last < figures.size
  require is_less(time, figures[last].span.end())
  decreases last
  claim any figure in figures { is_within(time, figure.span) }

  if last > 0 and is_less(time, figures[last].span.start()) {
    one_is_reached(figures, steps, time, last - 1)
  }
}

spec fn counts_all(pulses: Int, span: Span, times: [BarTime]) -> Bool {
  pulses >= 1 and every time in times { is_on_count(time, span, pulses) }
}

// `a` is `first` pulses into the span, and `b` is `second` pulses into it.
proof fn counts_tell_times(
  span: Span,
  pulses: Int,
  a: Fraction,
  first: Int,
  b: Fraction,
  second: Int,
) {
  spec steps = span.to - span.from

  require pulses >= 1
  require first * a.bottom * steps == (a.top * span.ticks - span.from * a.bottom) * pulses
  require second * b.bottom * steps == (b.top * span.ticks - span.from * b.bottom) * pulses

  claim (first == second) == is_same(a, b)

  prove (first - second) * (a.bottom * b.bottom * steps)
    == (a.top * b.bottom - b.top * a.bottom) * (span.ticks * pulses)
}
