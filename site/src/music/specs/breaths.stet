// Says what a silence of all four voices is, across bar lines, and which silences are breaths.
part of breaths

pub spec fn is_earlier(a: Place, b: Place) -> Bool {
  a.bar < b.bar or (a.bar == b.bar and is_less(a.time, b.time))
}

pub spec fn includes(stretch: Stretch, bar: Int, time: Fraction) -> Bool {
  (from, to) = (stretch.from, stretch.to)
  time.top < time.bottom
    and (from.bar < bar or (from.bar == bar and not is_less(time, from.time)))
    and (bar < to.bar or (bar == to.bar and is_less(time, to.time)))
}

// It has some time in both its first bar and its last, so a bar line is only spelled one way.
pub spec fn is_in_song(stretch: Stretch, bars: [ScoredBar]) -> Bool {
  (from, to) = (stretch.from, stretch.to)
  0 <= from.bar
    and to.bar < bars.size
    and is_earlier(from, to)
    and from.time.top < from.time.bottom
    and to.time.top > 0
}

pub spec fn is_silent(stretch: Stretch, bars: [ScoredBar]) -> Bool {
  is_in_song(stretch, bars) and every bar in 0..bars.size {
    every time: Fraction {
      if includes(stretch, bar, time) { not anyone_sings(bars[bar].lanes, time) }
    }
  }
}

// No silence runs across the place.
pub spec fn is_edge(place: Place, bars: [ScoredBar]) -> Bool {
  every other: Stretch {
    not (is_silent(other, bars) and is_earlier(other.from, place) and is_earlier(place, other.to))
  }
}

pub spec fn is_whole_silence(stretch: Stretch, bars: [ScoredBar]) -> Bool {
  is_silent(stretch, bars) and is_edge(stretch.from, bars) and is_edge(stretch.to, bars)
}

// A fraction with no limit on its size.
pub spec data Ratio { top: Int, bottom: Int }

pub spec fn difference(a: Ratio, b: Ratio) -> Ratio {
  Ratio { top: a.top * b.bottom - b.top * a.bottom, bottom: a.bottom * b.bottom }
}

// How many steps of the song have gone by.
pub spec fn elapsed(place: Place, bars: [ScoredBar]) -> Ratio {
  require 0 <= place.bar < bars.size

  earlier = bars[..place.bar].sum(bar => Int(bar.steps))
  Ratio {
    top: earlier * place.time.bottom + bars[place.bar].steps * place.time.top,
    bottom: place.time.bottom,
  }
}

pub spec fn steps_in(stretch: Stretch, bars: [ScoredBar]) -> Ratio {
  require is_in_song(stretch, bars)

  difference(elapsed(stretch.to, bars), elapsed(stretch.from, bars))
}

pub spec fn lasts(stretch: Stretch, bars: [ScoredBar], steps: Fraction) -> Bool {
  require is_in_song(stretch, bars)

  steps_in(stretch, bars) == Ratio { top: steps.top, bottom: steps.bottom }
}

// A step lasts 60 / tempo seconds, and a breath takes a fifth of one.
pub spec fn is_time_to_breathe(steps: Ratio, tempo: Int) -> Bool {
  5 * 60 * steps.top >= tempo * steps.bottom
}

// A moment of the bar is marked exactly when it's in a silence that's long enough.
pub spec fn are_the_marks(breaths: [Breath], bars: [ScoredBar], bar: Int, tempo: Int) -> Bool {
  every time: Fraction {
    (any breath in breaths { covers(breath.interval, time) }) == any stretch: Stretch {
      is_silent(stretch, bars)
        and includes(stretch, bar, time)
        and is_time_to_breathe(steps_in(stretch, bars), tempo)
    }
  }
}

pub spec fn is_cue_for(breath: Breath, bar: Int, silence: Stretch) -> Bool {
  breath.begins_here
    and silence.from.bar == bar
    and is_same(silence.from.time, breath.interval.from)
}

// Each such silence that begins in the bar has a cue, each cue has the whole length of one, and no
// two cues are at the same time.
pub spec fn are_the_cues(breaths: [Breath], bars: [ScoredBar], bar: Int, tempo: Int) -> Bool {
  (every silence: Stretch {
    if is_whole_silence(silence, bars)
        and silence.from.bar == bar
        and is_time_to_breathe(steps_in(silence, bars), tempo) {
      any breath in breaths { is_cue_for(breath, bar, silence) }
    }
  })
    and (every breath in breaths {
      if breath.begins_here {
        any silence: Stretch {
          is_whole_silence(silence, bars)
            and is_cue_for(breath, bar, silence)
            and lasts(silence, bars, breath.whole_steps)
        }
      }
    })
    and every later in 0..breaths.size {
      every earlier in 0..later {
        is_less(breaths[earlier].interval.to, breaths[later].interval.from)
      }
    }
}

spec fn have_true_gaps(bars: [ScoredBar]) -> Bool {
  every bar in bars { are_the_gaps(bar.gaps, bar.lanes) }
}
