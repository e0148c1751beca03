// Puts the rules together, to give all that the page shows about each bar.
import ./breaths { Interval, Tone, breaths_between, tones_of }
import ./entries { Entry, shared_entries }
import ./fraction { Fraction }
import ./layout { Cell, Group, cells_of, groups_of }
import ./part { Note }
import ./pulse { fewest_pulses }
import ./solfa { Pitch }
import ./song { Bar, Steps, Voice }

// One voice in one bar.
pub data Lane { key voice: Voice, cells: List<Cell>, groups: List<Group>, tones: List<Tone> }

// `pulses` is none if the bar would need more than `pulse.max_pulses`.
pub data ScoredBar {
  key index: Int,
  steps: Steps,
  lanes: List<Lane>,
  entries: List<Entry>,
  breaths: List<Interval>,
  pulses: Int?,
}

pub fn score_of(bars: [Bar]) -> List<ScoredBar> {
  var scored = List<ScoredBar>()
  for index, bar in bars {
    lanes = Voice.all.map(voice => {
      lane_of(
        bar,
        voice,
        if index > 0 { scored[index - 1].lane(voice).final_pitch() } else { none },
      )
    })

    scored.push(score_bar(index, bar.steps, lanes))
  }

  scored
}

fn lane_of(bar: Bar, voice: Voice, held_over: Pitch?) -> Lane {
  cells = cells_of(bar.line(voice))
  Lane { voice, groups: groups_of(bar.line(voice)), tones: tones_of(cells, held_over), cells }
}

fn score_bar(index: Int, steps: Steps, take lanes: List<Lane>) -> ScoredBar {
  sung = lanes.flat_map(lane => lane.tones.map(tone => tone.interval))
  ScoredBar {
    index,
    steps,
    entries: shared_entries(lanes.map(lane => lane.cells)),
    breaths: breaths_between(sung),
    // Only what can be heard has to be counted, so the joins inside a tie or a rest don't matter.
    pulses: fewest_pulses(sung.flat_map(interval => [interval.from, interval.to])),
    lanes,
  }
}

// Returns what the voice is singing as the bar ends.
fn Lane.final_pitch(self) -> Pitch? {
  last = try @tones.last()
  if last.interval.to.equals(Fraction(1, 1)) { last.pitch } else { none }
}

pub fn ScoredBar.lane(self, voice: Voice) -> read Lane { @lanes[Int(voice)] }

// Returns the pulse on which a tone begins or ends, counting from 1.
pub fn ScoredBar.pulse_at(self, time: Fraction) -> Int? {
  time.top * (try @pulses) / time.bottom + 1
}

// Returns the length, in steps, of the longest pulse that can count every bar.
pub fn common_pulse(bars: [ScoredBar]) -> Fraction? {
  steps = bars.sum(bar => Int(bar.steps))
  var shares_of_song = List<Fraction>()
  for bar in bars {
    shares_of_song.push(Fraction(bar.steps, (try bar.pulses) * steps))
  }

  Fraction(steps, try fewest_pulses(shares_of_song))
}

// A note and the time at which it begins.
pub data Onset { time: Fraction, note: Note }

pub fn Lane.onsets(self) -> List<Onset> {
  @cells.filter_map(cell => {
    if cell.sound is :note(note) { some(Onset { time: cell.span.start(), note }) } else { none }
  })
}

// Returns [3, 2] for three against two. It's empty unless two voices fill the bar with evenly
// spaced notes, and neither just subdivides the other's.
pub fn ScoredBar.cross_rhythm(self) -> List<Int> {
  var counts = List<Int>()
  for lane in @lanes {
    onsets = lane.onsets()
    is_even = onsets.size.all_below(i => onsets[i].time.equals(Fraction(i, onsets.size)))
    if is_even and onsets.size > 1 and not counts.has(onsets.size) { counts.push(onsets.size) }
  }

  counts.filter(count => counts.any(other => count % other != 0 and other % count != 0))
}
