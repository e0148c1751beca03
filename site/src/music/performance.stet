// Turns a scored bar into pitches and seconds. Times are from the start of that bar.
import ./figures { Figure, figures_of }
import ./fraction { Fraction }
import ./score { ScoredBar }
import ./singing { Tone }
import ./solfa { Pitch, SongKey }
import ./song { Tempo, Voice }

// Clicks that are closer than this many seconds blur into a buzz.
const shortest_click_gap = 0.07

pub data SungNote { voice: Voice, midi: Int, start: F64, length: F64, is_held_over: Bool }

pub fn seconds_for(steps: Int, tempo: Tempo) -> F64 { F64(steps) * 60.0 / F64(tempo) }

pub fn seconds_in(bar: ScoredBar, tempo: Tempo) -> F64 { seconds_for(bar.steps, tempo) }

// What to do at one bar line. `ringing` is what will then be left of these notes, or of earlier
// ones, at the next.
pub data Turn { cuts_off: Bool, notes: List<SungNote>, ringing: List<SungNote> }

// A tied note is queued whole, so it can't hear a change that's made while it's `ringing`. If it's
// no longer what should be heard, it's cut off, and the tied notes begin afresh.
pub fn turn_for(
  bars: [ScoredBar],
  song_key: SongKey,
  tempo: Tempo,
  muted: [Voice],
  ringing: [SungNote],
) -> Turn {
  require not bars.is_empty()

  // A muted voice begins no note, and holds none from before.
  claim every note in result.notes { not muted.has(note.voice) }
  claim every note in ringing { result.cuts_off or not muted.has(note.voice) }

  cuts_off = tied_into(bars, song_key, tempo, muted) != ringing
  Turn {
    cuts_off,
    notes: notes_to_sing(bars, song_key, tempo, cuts_off).filter(note => not muted.has(note.voice)),
    ringing: tied_into(bars[1..], song_key, tempo, muted),
  }
}

fn tied_into(bars: [ScoredBar], song_key: SongKey, tempo: Tempo, muted: [Voice]) -> List<SungNote> {
  if bars.is_empty() { return [] }
  notes_to_sing(bars, song_key, tempo, true)
    .filter(note => note.is_held_over and not muted.has(note.voice))
}

// Returns the notes of the first of `bars`, each held through any ties into the later ones. So a
// note that's tied over from an earlier bar is only included if the music starts here.
pub fn notes_to_sing(
  bars: [ScoredBar],
  song_key: SongKey,
  tempo: Tempo,
  starts_here: Bool,
) -> List<SungNote> {
  seconds = seconds_in(bars[0], tempo)
  var notes = List<SungNote>()
  for lane in bars[0].lanes {
    for tone in lane.tones {
      if tone.is_held_over and not starts_here { continue }
      held = if tone.interval.to.equals(Fraction(1, 1)) {
        seconds_held(bars[1..], lane.voice, tempo)
      } else {
        0.0
      }

      notes.push(SungNote {
        voice: lane.voice,
        midi: midi_of(tone.pitch, lane.voice, song_key),
        start: tone.interval.from.to_float() * seconds,
        length: tone.interval.length().to_float() * seconds + held,
        is_held_over: tone.is_held_over,
      })
    }
  }

  notes
}

fn midi_of(pitch: Pitch, voice: Voice, song_key: SongKey) -> Int {
  song_key.doh + pitch.semitones_above_doh() + 12 * voice.octave
}

fn seconds_held(later_bars: [ScoredBar], voice: Voice, tempo: Tempo) -> F64 {
  var seconds = 0.0
  for bar in later_bars {
    tone = bar.lane(voice).tones.first_where(it => it.is_held_over) else break
    seconds += tone.interval.to.to_float() * seconds_in(bar, tempo)
    if tone.interval.to.is_before(Fraction(1, 1)) { break }
  }

  seconds
}

// One time round a looped figure. The notes' times are from the start of the figure.
pub data Round { seconds: F64, notes: List<SungNote> }

pub fn round_of(
  bar: ScoredBar,
  figure: Figure,
  song_key: SongKey,
  tempo: Tempo,
  muted: [Voice],
) -> Round {
  claim result.seconds == F64(figure.span.to - figure.span.from) * 60.0 / F64(tempo)

  // `Figure.tones` gives just what's sung in the figure. Each is played, unless its voice is muted.
  claim every note in result.notes {
    not muted.has(note.voice) and any lane in bar.lanes {
      any tone in figure.tones(lane) {
        identical(note, note_in(figure, tone, lane.voice, song_key, tempo))
      }
    }
  }

  claim every lane in bar.lanes {
    muted.has(lane.voice) or every tone in figure.tones(lane) {
      any note in result.notes {
        identical(note, note_in(figure, tone, lane.voice, song_key, tempo))
      }
    }
  }

  notes = bar.lanes.filter(lane => not muted.has(lane.voice)).flat_map(lane => {
    figure.tones(lane).map(tone => note_in(figure, tone, lane.voice, song_key, tempo))
  })

  Round { seconds: seconds_for(figure.steps(), tempo), notes }
}

fn note_in(figure: Figure, tone: Tone, voice: Voice, song_key: SongKey, tempo: Tempo) -> SungNote {
  seconds = seconds_for(figure.steps(), tempo)
  SungNote {
    voice,
    midi: midi_of(tone.pitch, voice, song_key),
    start: figure.share_at(tone.interval.from).to_float() * seconds,
    length: figure.share_of(tone.interval).to_float() * seconds,
    is_held_over: tone.is_held_over,
  }
}

pub fn click_times(bar: ScoredBar, tempo: Tempo) -> List<F64> {
  figures_of(bar).flat_map(figure => {
    figure_clicks(figure, tempo).map(time => seconds_for(figure.span.from, tempo) + time)
  })
}

// There's a click on every pulse, or on every step if the pulses are too quick to hear. The times
// are from the start of the figure.
pub fn figure_clicks(figure: Figure, tempo: Tempo) -> List<F64> {
  seconds = seconds_for(figure.steps(), tempo)
  count = if figure.pulses is some(pulses) and seconds / F64(pulses) >= shortest_click_gap {
    pulses
  } else {
    Int(figure.steps())
  }

  List.filled_by(count, i => seconds * F64(i) / F64(count))
}
