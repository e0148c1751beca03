// Puts the rules together, to give all that the page shows about each bar.
part specs/score, proofs/score

import ./entries { Entry, are_the_entries, enters_at, shared_entries }
import ./fraction { BarTime, Fraction, is_less, is_same }
import ./layout {
  Cell, Group, Time, cells_are_as_written, cells_of, fills, groups_of, is_on_time, lays_out,
  outlines, time_due,
}
import ./part { Line, Note, sound_at, sounds_in }
import ./pulse { Pulses, fewest_pulses, fits_all, is_on_pulse }
import ./singing {
  Interval, Tone, any_covers, are_apart, begin_as_written, covers, end_as_the_bar_does,
  end_as_written, gaps_between, is_during, is_release, pitch_after, pitch_in, sings,
  sound_as_written, tones_of,
}
import ./solfa { Pitch }
import ./song { Bar, Steps, Voice, max_bars }
import ./span { whole_bar }

// One voice in one bar. `held_over` is what it was singing as the bar before ended.
pub data Lane {
  key voice: Voice,
  held_over: Pitch?,
  cells: List<Cell>,
  groups: List<Group>,
  tones: List<Tone>,
}

// `pulses` is none if the bar would need more than `pulse.max_pulses`.
pub data ScoredBar {
  key index: Int,
  steps: Steps,
  lanes: List<Lane>,
  entries: List<Entry>,
  gaps: List<Interval>,
  pulses: Pulses?,
}

pub fn score_of(bars: [Bar]) -> List<ScoredBar> {
  claim result.size == bars.size
  claim every index, bar in result { is_true_to(bar, bars, index) }
  claim never panics except ["deep recursion"]

  var scored = List<ScoredBar>()
  for index, bar in bars {
    invariant scored.size == index
    invariant every i, done in scored { is_true_to(done, bars, i) }

    lanes = Voice.all.map(voice => {
      lane_of(
        bar,
        voice,
        if index > 0 { scored[index - 1].lane(voice).final_pitch() } else { none },
      )
    })

    scored.push(score_bar(index, bar.steps, lanes))
  }

  scored
}

fn lane_of(bar: Bar, voice: Voice, held_over: Pitch?) -> Lane {
  claim result.voice == voice and result.held_over == held_over
  claim shows_line(result, bar.lines[Int(voice)]) and follows_ties(result)

  cells = cells_of(bar.line(voice))
  Lane {
    voice,
    held_over,
    groups: groups_of(bar.line(voice)),
    tones: tones_of(cells, held_over),
    cells,
  }
}

fn score_bar(index: Int, steps: Steps, take lanes: List<Lane>) -> ScoredBar {
  proved require lanes.size == 4 and every lane in lanes { follows_ties(lane) }
  claim result.index == index and result.steps == steps and identical(result.lanes, old lanes)
  claim are_the_entries(result.entries, result.lanes.map(lane => lane.cells))
  claim are_the_gaps(result.gaps, result.lanes)
  claim is_the_pulse(result.pulses, result.lanes)

  ScoredBar {
    index,
    steps,
    entries: shared_entries(lanes.map(lane => lane.cells)),
    gaps: gaps_of(lanes),
    pulses: pulses_of(lanes),
    lanes,
  }
}

fn sung_in(lanes: [Lane]) -> List<Interval> {
  claim every lane in lanes {
    every tone in lane.tones { result.has(tone.interval) }
  }

  claim every interval in result {
    any lane in lanes {
      any tone in lane.tones { tone.interval == interval }
    }
  }

  lanes.flat_map(lane => lane.tones.map(tone => tone.interval))
}

fn gaps_of(lanes: [Lane]) -> List<Interval> {
  proved require every lane in lanes { follows_ties(lane) }
  claim are_the_gaps(result, lanes)

  sung = sung_in(lanes)
  prove every time: Fraction { any_covers(sung, time) == anyone_sings(lanes, time) } by {
    prove every lane in lanes {
      (any tone in lane.tones { covers(tone.interval, time) })
        == any pitch: Pitch { sings(lane.cells, lane.held_over, pitch, time) }
    } by {
      tones_cover_singing(lane, time)
    }
  }

  gaps_between(sung)
}

// Only what can be heard has to be counted, so the joins inside a tie or a rest don't matter.
fn pulses_of(lanes: [Lane]) -> Pulses? {
  proved require every lane in lanes { follows_ties(lane) }
  claim is_the_pulse(result, lanes)

  sung = sung_in(lanes)
  times = sung.flat_map(interval => [interval.from, interval.to])
  prove every pulses: Int { fits_all(times, pulses) == counts_everyone(pulses, lanes) } by {
    prove every lane in lanes {
      is_counted_by(lane, pulses) == every tone in lane.tones { fits(tone.interval, pulses) }
    } by {
      tones_are_counted(lane, pulses)
    }

    prove fits_all(times, pulses)
      == (pulses >= 1 and every interval in sung { fits(interval, pulses) })
  }

  fewest_pulses(times)
}

// Returns what the voice is singing as the bar ends.
fn Lane.final_pitch(self) -> Pitch? {
  claim if follows_ties(self) { result == pitch_in(@cells, @cells.size - 1, @held_over) }

  last = try @tones.last()
  if last.interval.to.equals(Fraction(1, 1)) { last.pitch } else { none }
}

pub fn ScoredBar.lane(self, voice: Voice) -> read Lane { @lanes[Int(voice)] }

// Returns the length, in steps, of the longest pulse that can count every bar.
pub fn common_pulse(bars: [ScoredBar]) -> Fraction? {
  require 1 <= bars.size <= max_bars
  claim is_the_common_pulse(result, bars)
  claim never panics

  steps = bars.sum(bar => Int(bar.steps))
  var shares_of_song = List<Fraction>()
  for done, bar in bars {
    invariant are_shares_of(shares_of_song, bars[..done], steps)

    shares_of_song.push(Fraction(bar.steps, (try bar.pulses) * steps))
  }

  prove every other: Fraction {
    if counts_the_song(other, bars) {
      steps * other.bottom % other.top == 0
        and fits_all(shares_of_song, steps * other.bottom / other.top)
    }
  } by {
    whole_song_is_counted(bars, shares_of_song, other)
  }

  Fraction(steps, try fewest_pulses(shares_of_song))
}

// A note and the time at which it begins.
pub data Onset { time: BarTime, note: Note }

pub fn Lane.onsets(self) -> List<Onset> {
  claim every onset: Onset {
    result.has(onset) == any cell in @cells {
      cell.sound == :note(onset.note) and cell.span.start() == onset.time
    }
  }

  @cells.filter_map(cell => {
    if cell.sound is :note(note) { some(Onset { time: cell.span.start(), note }) } else { none }
  })
}
