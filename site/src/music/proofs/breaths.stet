part of breaths

// The score of any song has true gaps, so its breaths are marked and cued as they should be.
pub proof fn a_song_has_just_its_breaths(song: Song, bar: Int) {
  require 0 <= bar < song.bars.size

  claim if score_of(song.bars) returns bars and breaths_in(bars, bar, song.tempo) returns breaths {
    are_the_marks(breaths, bars, bar, song.tempo) and are_the_cues(breaths, bars, bar, song.tempo)
  }
}

spec fn is_a_gap(bars: [ScoredBar], bar: Int, at: Int) -> Bool {
  0 <= bar < bars.size and 0 <= at < bars[bar].gaps.size
}

// The place is the gap's start, or is in an earlier bar.
spec fn reaches_back(place: Place, bars: [ScoredBar], bar: Int, at: Int) -> Bool {
  require is_a_gap(bars, bar, at)

  0 <= place.bar <= bar
    and place.time.top < place.time.bottom
    and if place.bar == bar { place.time == bars[bar].gaps[at].from }
}

// The place is the gap's end, or is in a later bar.
spec fn reaches_on(place: Place, bars: [ScoredBar], bar: Int, at: Int) -> Bool {
  require is_a_gap(bars, bar, at)

  bar <= place.bar < bars.size
    and place.time.top > 0
    and if place.bar == bar { place.time == bars[bar].gaps[at].to }
}

spec fn runs_across(stretch: Stretch, place: Place) -> Bool {
  is_earlier(stretch.from, place) and is_earlier(place, stretch.to)
}

spec fn start_in(stretch: Stretch, bar: Int) -> Fraction {
  if stretch.from.bar == bar { stretch.from.time } else { Fraction { top: 0, bottom: 1 } }
}

spec fn end_in(stretch: Stretch, bar: Int) -> Fraction {
  if stretch.to.bar == bar { stretch.to.time } else { Fraction { top: 1, bottom: 1 } }
}

// No two gaps touch, so a time that they cover throughout is all in one of them.
proof fn one_gap_covers(gaps: [Interval], from: Fraction, to: Fraction) {
  require are_apart(gaps) and is_less(from, to)
  require every time: Fraction {
    if not is_less(time, from) and is_less(time, to) { any_covers(gaps, time) }
  }

  claim any gap in gaps { not is_less(from, gap.from) and not is_less(gap.to, to) }

  // The gap that covers `from` can't end early, since nothing covers a gap's end.
  prove any_covers(gaps, from)
  prove every gap in gaps { not any_covers(gaps, gap.to) }
}

proof fn is_in_one_gap(stretch: Stretch, bars: [ScoredBar], bar: Int) {
  require have_true_gaps(bars) and is_silent(stretch, bars)
  require stretch.from.bar <= bar <= stretch.to.bar

  claim any gap in bars[bar].gaps {
    not is_less(start_in(stretch, bar), gap.from) and not is_less(gap.to, end_in(stretch, bar))
  }

  one_gap_covers(bars[bar].gaps, start_in(stretch, bar), end_in(stretch, bar))
}

// Any other gap is wholly before this one, or wholly after it.
proof fn no_gap_overlaps(gaps: [Interval], at: Int) {
  require are_apart(gaps) and 0 <= at < gaps.size
  claim every gap in gaps {
    not (is_less(gap.from, gaps[at].from) and is_less(gaps[at].from, gap.to))
  }

  claim every gap in gaps {
    not (is_less(gap.from, gaps[at].to) and is_less(gaps[at].to, gap.to))
  }
}

proof fn only_the_outer_gaps_reach_bar_lines(gaps: [Interval]) {
  require are_apart(gaps)
  claim every at, gap in gaps {
    if gap.from.top == 0 { at == 0 }
  }

  claim every at, gap in gaps {
    if gap.to.top == gap.to.bottom { at == gaps.size - 1 }
  }
}

// A silence can only run into a gap over a bar line.
proof fn nothing_crosses_its_start(bars: [ScoredBar], bar: Int, at: Int, other: Stretch) {
  require is_a_gap(bars, bar, at) and have_true_gaps(bars) and is_silent(other, bars)

  spec time = bars[bar].gaps[at].from

  claim if runs_across(other, Place { bar, time }) {
    time.top == 0
      and bar > 0
      and bars[bar - 1].gaps.last() is some(gap)
      and gap.to.top == gap.to.bottom
  }

  if runs_across(other, Place { bar, time }) {
    if time.top > 0 {
      is_in_one_gap(other, bars, bar)
      no_gap_overlaps(bars[bar].gaps, at)
      prove is_less(start_in(other, bar), time) and is_less(time, end_in(other, bar))
    } else {
      // It's silent up to the end of the bar before.
      is_in_one_gap(other, bars, bar - 1)
      only_the_outer_gaps_reach_bar_lines(bars[bar - 1].gaps)
    }
  }
}

proof fn nothing_crosses_its_end(bars: [ScoredBar], bar: Int, at: Int, other: Stretch) {
  require is_a_gap(bars, bar, at) and have_true_gaps(bars) and is_silent(other, bars)

  spec time = bars[bar].gaps[at].to

  claim if runs_across(other, Place { bar, time }) {
    time.top == time.bottom
      and bar + 1 < bars.size
      and bars[bar + 1].gaps.first() is some(gap)
      and gap.from.top == 0
  }

  if runs_across(other, Place { bar, time }) {
    if time.top < time.bottom {
      is_in_one_gap(other, bars, bar)
      no_gap_overlaps(bars[bar].gaps, at)
    } else {
      // It's silent from the start of the next bar.
      is_in_one_gap(other, bars, bar + 1)
      only_the_outer_gaps_reach_bar_lines(bars[bar + 1].gaps)
    }
  }
}

spec fn is_at_most(a: Ratio, b: Ratio) -> Bool {
  a.bottom > 0 and b.bottom > 0 and a.top * b.bottom <= b.top * a.bottom
}

proof fn at_most_is_transitive(a: Ratio, b: Ratio, c: Ratio) {
  require is_at_most(a, b) and is_at_most(b, c)
  claim is_at_most(a, c)
}

proof fn time_goes_on(a: Place, b: Place, bars: [ScoredBar]) {
  require 0 <= a.bar and b.bar < bars.size and not is_earlier(b, a)
  claim is_at_most(elapsed(a, bars), elapsed(b, bars))

  if a.bar < b.bar {
    bar_line = Ratio { top: bars[..b.bar].sum(bar => Int(bar.steps)), bottom: 1 }
    prove bars[..a.bar].sum(bar => Int(bar.steps)) + bars[a.bar].steps <= bar_line.top
  }
}

proof fn wider_is_longer(start: Ratio, from: Ratio, to: Ratio, end: Ratio, tempo: Int) {
  require is_at_most(start, from) and is_at_most(to, end)
  require is_time_to_breathe(difference(to, from), tempo)
  claim is_time_to_breathe(difference(end, start), tempo)

  least = Ratio { top: tempo, bottom: 300 }
  at_most_is_transitive(least, difference(to, from), difference(end, from))
  at_most_is_transitive(least, difference(end, from), difference(end, start))
}

spec fn is_long_silence(stretch: Stretch, bars: [ScoredBar], tempo: Int) -> Bool {
  is_silent(stretch, bars) and is_time_to_breathe(steps_in(stretch, bars), tempo)
}

// A silence that shares a moment with a whole one lies within it, and so is no longer.
proof fn whole_is_longest(
  whole: Stretch,
  other: Stretch,
  bars: [ScoredBar],
  bar: Int,
  time: Fraction,
  tempo: Int,
) {
  require is_whole_silence(whole, bars) and is_silent(other, bars)
  require includes(whole, bar, time) and includes(other, bar, time)
  claim not is_earlier(other.from, whole.from)
  claim if is_long_silence(other, bars, tempo) { is_long_silence(whole, bars, tempo) }

  prove is_earlier(whole.from, other.to) and is_earlier(other.from, whole.to)

  // It can't run across either edge.
  time_goes_on(whole.from, other.from, bars)
  time_goes_on(other.to, whole.to, bars)
  if is_time_to_breathe(steps_in(other, bars), tempo) {
    wider_is_longer(
      elapsed(whole.from, bars),
      elapsed(other.from, bars),
      elapsed(other.to, bars),
      elapsed(whole.to, bars),
      tempo,
    )
  }
}

spec fn is_all_breath(gap: Interval, bars: [ScoredBar], bar: Int, tempo: Int) -> Bool {
  every time: Fraction {
    if covers(gap, time) {
      any stretch: Stretch {
        is_long_silence(stretch, bars, tempo) and includes(stretch, bar, time)
      }
    }
  }
}

spec fn has_no_breath(gap: Interval, bars: [ScoredBar], bar: Int, tempo: Int) -> Bool {
  every time: Fraction, other: Stretch {
    if covers(gap, time) and includes(other, bar, time) { not is_long_silence(other, bars, tempo) }
  }
}

spec fn begins_in(silence: Stretch, gap: Interval, bars: [ScoredBar], bar: Int) -> Bool {
  is_whole_silence(silence, bars) and silence.from.bar == bar and covers(gap, silence.from.time)
}

// The rules for marks and cues, as they bear on one gap.
spec fn is_verdict(found: Breath?, gap: Interval, bars: [ScoredBar], bar: Int, tempo: Int) -> Bool {
  opaque

  if not have_true_gaps(bars) { return true }
  breath = found else return has_no_breath(gap, bars, bar, tempo)
  is_all_breath(gap, bars, bar, tempo)
    and (every silence: Stretch {
      if begins_in(silence, gap, bars, bar) { is_cue_for(breath, bar, silence) }
    })
    and if breath.begins_here {
      any silence: Stretch {
        is_whole_silence(silence, bars)
          and is_cue_for(breath, bar, silence)
          and lasts(silence, bars, breath.whole_steps)
      }
    }
}

proof fn its_silence_decides(bars: [ScoredBar], bar: Int, at: Int, whole: Stretch, tempo: Int) {
  require is_a_gap(bars, bar, at) and is_whole_silence(whole, bars)
  require reaches_back(whole.from, bars, bar, at) and reaches_on(whole.to, bars, bar, at)

  spec gap = bars[bar].gaps[at]

  claim if is_long_silence(whole, bars, tempo) {
    is_all_breath(gap, bars, bar, tempo)
  } else {
    has_no_breath(gap, bars, bar, tempo)
  }

  claim every other: Stretch {
    if begins_in(other, gap, bars, bar) {
      whole.from.bar == bar and is_same(other.from.time, gap.from)
    }
  }

  prove every time: Fraction, other: Stretch {
    if covers(gap, time) and includes(other, bar, time) and is_long_silence(other, bars, tempo) {
      is_long_silence(whole, bars, tempo)
    }
  } by {
    whole_is_longest(whole, other, bars, bar, time, tempo)
  }
}

proof fn verdicts_add_up(breaths: [Breath], bars: [ScoredBar], bar: Int, tempo: Int) {
  require have_true_gaps(bars) and 0 <= bar < bars.size
  require every breath in breaths { is_verdict(some(breath), breath.interval, bars, bar, tempo) }
  require every gap in bars[bar].gaps {
    is_verdict(none, gap, bars, bar, tempo) or any breath in breaths { breath.interval == gap }
  }

  require every later in 0..breaths.size {
    every earlier in 0..later {
      is_less(breaths[earlier].interval.to, breaths[later].interval.from)
    }
  }

  claim are_the_marks(breaths, bars, bar, tempo)
  claim are_the_cues(breaths, bars, bar, tempo)

  prove every stretch: Stretch, time: Fraction {
    if is_silent(stretch, bars) and includes(stretch, bar, time) {
      any_covers(bars[bar].gaps, time)
    }
  }

  prove every silence: Stretch {
    if is_whole_silence(silence, bars) and silence.from.bar == bar {
      includes(silence, bar, silence.from.time)
        and any gap in bars[bar].gaps { begins_in(silence, gap, bars, bar) }
    }
  }
}
