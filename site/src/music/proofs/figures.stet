part of figures

// A figure that's the whole bar counts just as the bar does.
proof fn whole_bar_is_counted(bar: ScoredBar, whole: Figure) {
  require is_scored(bar) and whole.pulses == bar.pulses
  require whole.span.from == 0 and whole.span.to == whole.span.ticks
  claim has_its_count(whole, bar.lanes)

  prove every pulses: Int {
    counts_the_span(pulses, whole.span, bar.lanes) == counts_everyone(pulses, bar.lanes)
  } by {
    if pulses >= 1 {
      prove every time: Fraction {
        is_on_count(time, whole.span, pulses) == is_on_pulse(time, pulses)
      }
    }
  }
}

proof fn one_is_reached(figures: [Figure], steps: Int, time: Fraction, last: Int) {
  require fill_the_bar(figures, steps) and 0 <= last < figures.size
  require is_less(time, figures[last].span.end())
  decreases last
  claim any figure in figures { is_within(time, figure.span) }

  if last > 0 and is_less(time, figures[last].span.start()) {
    one_is_reached(figures, steps, time, last - 1)
  }
}

spec fn counts_all(pulses: Int, span: Span, times: [BarTime]) -> Bool {
  pulses >= 1 and every time in times { is_on_count(time, span, pulses) }
}

// `a` is `first` pulses into the span, and `b` is `second` pulses into it.
proof fn counts_tell_times(
  span: Span,
  pulses: Int,
  a: Fraction,
  first: Int,
  b: Fraction,
  second: Int,
) {
  spec steps = span.to - span.from

  require pulses >= 1
  require first * a.bottom * steps == (a.top * span.ticks - span.from * a.bottom) * pulses
  require second * b.bottom * steps == (b.top * span.ticks - span.from * b.bottom) * pulses

  claim (first == second) == is_same(a, b)

  prove (first - second) * (a.bottom * b.bottom * steps)
    == (a.top * b.bottom - b.top * a.bottom) * (span.ticks * pulses)
}
