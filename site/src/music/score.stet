// Puts the rules together, to give all that the page shows about each bar.
part proofs/score

import ./entries { Entry, are_the_entries, enters_at, shared_entries }
import ./faithful {
  anyone_sings, are_the_gaps, begins_a_note, counts_everyone, counts_the_song, follows_ties,
  is_counted_by, is_the_common_pulse, is_the_pulse, is_true_to, shows_line,
}
import ./fraction { BarTime, Fraction, is_same }
import ./layout { Cell, Group, cells_are_as_written, cells_of, groups_of, is_on_time, lays_out }
import ./part { Line, Note, sound_at }
import ./pulse { Pulses, fewest_pulses, fits_all, is_on_pulse }
import ./singing { Interval, Tone, any_covers, gaps_between, covers, sound_as_written, tones_of }
import ./solfa { Pitch }
import ./song { Bar, Steps, Voice, max_bars }
import ./span { whole_bar }
import ./ties { is_during, pitch_in, sings }

// One voice in one bar. `held_over` is what it was singing as the bar before ended.
pub data Lane {
  key voice: Voice,
  held_over: Pitch?,
  cells: List<Cell>,
  groups: List<Group>,
  tones: List<Tone>,
}

// `pulses` is none if the bar would need more than `pulse.max_pulses`.
pub data ScoredBar {
  key index: Int,
  steps: Steps,
  lanes: List<Lane>,
  entries: List<Entry>,
  gaps: List<Interval>,
  pulses: Pulses?,
}

pub fn score_of(bars: [Bar]) -> List<ScoredBar> {
  claim result.size == bars.size
  claim every index, bar in result { is_true_to(bar, bars, index) }
  claim never panics except ["deep recursion"]

  var scored = List<ScoredBar>()
  for index, bar in bars {
    invariant scored.size == index
    invariant every i, done in scored { is_true_to(done, bars, i) }

    lanes = Voice.all.map(voice => {
      lane_of(
        bar,
        voice,
        if index > 0 { scored[index - 1].lane(voice).final_pitch() } else { none },
      )
    })

    scored.push(score_bar(index, bar.steps, lanes))
  }

  scored
}

// A voice is shown entering just when it has a note written to begin at exactly that time.
pub proof fn entries_are_as_written(bars: [Bar], index: Int, entry: Entry, voice: Voice) {
  require 0 <= index < bars.size

  spec line = bars[index].lines[Int(voice)]

  claim if score_of(bars) returns scored and scored[index].entries.has(entry) {
    entry.voices.has(voice) == begins_a_note(line, entry.time)
  }

  if score_of(bars) returns scored {
    enters_as_written(scored[index].lanes[Int(voice)].cells, line, entry.time)
  }
}

// Nobody is told to breathe in the middle of a note that's written for them.
pub proof fn no_gap_cuts_a_note(bars: [Bar], index: Int, voice: Voice, cell: Cell, time: Fraction) {
  require 0 <= index < bars.size and cell.sound is :note(_) and is_during(time, cell)

  spec beats = bars[index].lines[Int(voice)].beats

  require sound_at(beats, cell.path) == cell.sound and is_on_time(cell, beats, whole_bar)

  claim if score_of(bars) returns scored { not any_covers(scored[index].gaps, time) }

  if score_of(bars) returns scored and cell.sound is :note(note) {
    lane = scored[index].lanes[Int(voice)]
    cells_are_as_written(lane.cells, bars[index].lines[Int(voice)], cell)
    prove sings(lane.cells, lane.held_over, note.pitch, time)
  }
}

// No entry is called between two counts.
pub proof fn entries_fall_on_counts(bars: [Bar], index: Int, entry: Entry) {
  require 0 <= index < bars.size

  claim if score_of(bars) returns scored and scored[index].pulses is some(pulses) {
    if scored[index].entries.has(entry) { is_on_pulse(entry.time, pulses) }
  }

  if score_of(bars) returns scored
      and scored[index].pulses is some(pulses)
      and scored[index].entries.has(entry) {
    lane = scored[index].lanes[Int(entry.voices[0])]
    prove enters_at(lane.cells, entry.time) and is_counted_by(lane, pulses)
    prove every cell in lane.cells {
      if cell.sound is :note(_) and is_same(cell.span.start(), entry.time) {
        is_on_pulse(entry.time, pulses)
      }
    } by {
      same_time_is_on_pulse(cell.span.start(), entry.time, pulses)
    }
  }
}

fn lane_of(bar: Bar, voice: Voice, held_over: Pitch?) -> Lane {
  claim result.voice == voice and result.held_over == held_over
  claim shows_line(result, bar.lines[Int(voice)]) and follows_ties(result)

  cells = cells_of(bar.line(voice))
  Lane {
    voice,
    held_over,
    groups: groups_of(bar.line(voice)),
    tones: tones_of(cells, held_over),
    cells,
  }
}

fn score_bar(index: Int, steps: Steps, take lanes: List<Lane>) -> ScoredBar {
  proved require lanes.size == 4 and every lane in lanes { follows_ties(lane) }
  claim result.index == index and result.steps == steps and identical(result.lanes, old lanes)
  claim are_the_entries(result.entries, result.lanes.map(lane => lane.cells))
  claim are_the_gaps(result.gaps, result.lanes)
  claim is_the_pulse(result.pulses, result.lanes)

  ScoredBar {
    index,
    steps,
    entries: shared_entries(lanes.map(lane => lane.cells)),
    gaps: gaps_of(lanes),
    pulses: pulses_of(lanes),
    lanes,
  }
}

fn sung_in(lanes: [Lane]) -> List<Interval> {
  claim every lane in lanes {
    every tone in lane.tones { result.has(tone.interval) }
  }

  claim every interval in result {
    any lane in lanes {
      any tone in lane.tones { tone.interval == interval }
    }
  }

  lanes.flat_map(lane => lane.tones.map(tone => tone.interval))
}

fn gaps_of(lanes: [Lane]) -> List<Interval> {
  proved require every lane in lanes { follows_ties(lane) }
  claim are_the_gaps(result, lanes)

  sung = sung_in(lanes)
  prove every time: Fraction { any_covers(sung, time) == anyone_sings(lanes, time) } by {
    prove every lane in lanes {
      (any tone in lane.tones { covers(tone.interval, time) })
        == any pitch: Pitch { sings(lane.cells, lane.held_over, pitch, time) }
    } by {
      tones_cover_singing(lane, time)
    }
  }

  gaps_between(sung)
}

// Only what can be heard has to be counted, so the joins inside a tie or a rest don't matter.
fn pulses_of(lanes: [Lane]) -> Pulses? {
  proved require every lane in lanes { follows_ties(lane) }
  claim is_the_pulse(result, lanes)

  sung = sung_in(lanes)
  times = sung.flat_map(interval => [interval.from, interval.to])
  prove every pulses: Int { fits_all(times, pulses) == counts_everyone(pulses, lanes) } by {
    prove every lane in lanes {
      is_counted_by(lane, pulses) == every tone in lane.tones { fits(tone.interval, pulses) }
    } by {
      tones_are_counted(lane, pulses)
    }

    prove fits_all(times, pulses)
      == (pulses >= 1 and every interval in sung { fits(interval, pulses) })
  }

  fewest_pulses(times)
}

// Returns what the voice is singing as the bar ends.
fn Lane.final_pitch(self) -> Pitch? {
  claim if follows_ties(self) { result == pitch_in(@cells, @cells.size - 1, @held_over) }

  last = try @tones.last()
  if last.interval.to.equals(Fraction(1, 1)) { last.pitch } else { none }
}

pub fn ScoredBar.lane(self, voice: Voice) -> read Lane { @lanes[Int(voice)] }

// Returns the length, in steps, of the longest pulse that can count every bar.
pub fn common_pulse(bars: [ScoredBar]) -> Fraction? {
  require 1 <= bars.size <= max_bars
  claim is_the_common_pulse(result, bars)
  claim never panics

  steps = bars.sum(bar => Int(bar.steps))
  var shares_of_song = List<Fraction>()
  for done, bar in bars {
    invariant are_shares_of(shares_of_song, bars[..done], steps)

    shares_of_song.push(Fraction(bar.steps, (try bar.pulses) * steps))
  }

  prove every other: Fraction {
    if counts_the_song(other, bars) {
      steps * other.bottom % other.top == 0
        and fits_all(shares_of_song, steps * other.bottom / other.top)
    }
  } by {
    whole_song_is_counted(bars, shares_of_song, other)
  }

  Fraction(steps, try fewest_pulses(shares_of_song))
}

// A note and the time at which it begins.
pub data Onset { time: BarTime, note: Note }

pub fn Lane.onsets(self) -> List<Onset> {
  claim every onset: Onset {
    result.has(onset) == any cell in @cells {
      cell.sound == :note(onset.note) and cell.span.start() == onset.time
    }
  }

  @cells.filter_map(cell => {
    if cell.sound is :note(note) { some(Onset { time: cell.span.start(), note }) } else { none }
  })
}
