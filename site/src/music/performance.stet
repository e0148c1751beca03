// Turns a scored bar into pitches and seconds. Times are from the start of that bar.
import ./fraction { Fraction }
import ./score { ScoredBar }
import ./solfa { SongKey }
import ./song { Tempo, Voice }

// Clicks that are closer than this many seconds blur into a buzz.
const shortest_click_gap = 0.07

pub data SungNote { voice: Voice, midi: Int, start: F64, length: F64 }

pub fn seconds_in(bar: ScoredBar, tempo: Tempo) -> F64 { F64(bar.steps) * 60.0 / F64(tempo) }

// Returns the notes of the first of `bars`, each held through any ties into the later ones. So a
// note that's tied over from an earlier bar is only included if the music starts here.
pub fn notes_to_sing(
  bars: [ScoredBar],
  song_key: SongKey,
  tempo: Tempo,
  starts_here: Bool,
) -> List<SungNote> {
  seconds = seconds_in(bars[0], tempo)
  var notes = List<SungNote>()
  for lane in bars[0].lanes {
    for tone in lane.tones {
      if tone.is_held_over and not starts_here { continue }
      held = if tone.interval.to.equals(Fraction(1, 1)) {
        seconds_held(bars[1..], lane.voice, tempo)
      } else {
        0.0
      }

      notes.push(SungNote {
        voice: lane.voice,
        midi: song_key.doh + tone.pitch.semitones_above_doh() + 12 * lane.voice.octave,
        start: tone.interval.from.to_float() * seconds,
        length: tone.interval.length().to_float() * seconds + held,
      })
    }
  }

  notes
}

fn seconds_held(later_bars: [ScoredBar], voice: Voice, tempo: Tempo) -> F64 {
  var seconds = 0.0
  for bar in later_bars {
    tone = bar.lane(voice).tones.first_where(it => it.is_held_over) else break
    seconds += tone.interval.to.to_float() * seconds_in(bar, tempo)
    if tone.interval.to.is_before(Fraction(1, 1)) { break }
  }

  seconds
}

// There's a click on every pulse, or on every step if the pulses are too quick to hear.
pub fn click_times(bar: ScoredBar, tempo: Tempo) -> List<F64> {
  seconds = seconds_in(bar, tempo)
  count = if bar.pulses is some(pulses) and seconds / F64(pulses) >= shortest_click_gap {
    pulses
  } else {
    Int(bar.steps)
  }

  List.filled_by(count, i => seconds * F64(i) / F64(count))
}
