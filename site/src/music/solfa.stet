// Tonic sol-fa, in which a note is named by its place in the key: doh, ray, me and so on.
import json { Json }

pub table Degree | semitones: Int {
  d              | 0
  de             | 1
  r              | 2
  re             | 3
  ma             | 3
  m              | 4
  f              | 5
  fe             | 6
  s              | 7
  se             | 8
  l              | 9
  le             | 10
  ta             | 10
  t              | 11
}

pub const major_scale: List<Degree> = [:d, :r, :m, :f, :s, :l, :t]

// `doh` is a MIDI note number, where middle C is 60.
pub table SongKey | label: Str | doh: Int {
  a_flat          | "A♭"       | 56
  a               | "A"        | 57
  b_flat          | "B♭"       | 58
  b               | "B"        | 59
  c               | "C"        | 60
  d_flat          | "D♭"       | 61
  d               | "D"        | 62
  e_flat          | "E♭"       | 63
  e               | "E"        | 64
  f               | "F"        | 65
  g_flat          | "G♭"       | 66
  g               | "G"        | 67
}

pub type Octave = Int where -2 <= it <= 2
pub data Pitch is Json { degree: Degree, octave: Octave = 0 }

// Writes a comma for each octave down and an apostrophe for each one up, as in "s," or "d'".
pub fn Pitch.label(self) -> Text {
  mark = if @octave < 0 { "," } else { "'" }
  "{@degree.name}{mark.repeat(@octave.abs())}"
}

pub fn Pitch.parse(text: Str) -> Pitch? {
  // A phone's keyboard capitalizes the first letter and curls the apostrophe.
  plain = text.trim().lower_ascii().replace("’", "'")
  name_size = plain.bytes.find_where(byte => byte is ',' | '\'') else plain.size
  marks = plain.size - name_size
  pitch = Pitch {
    degree: try Degree.from_name(plain.first_bytes(name_size)),
    octave: try Octave.of(if plain.has(',') { -marks } else { marks }),
  }

  if pitch.label() == plain { pitch } else { none }
}

pub fn Pitch.semitones_above_doh(self) -> Int { @degree.semitones + 12 * @octave }
