// Songs, bars and lines that the tests share.
import ./shorthand { read_bar }
import ./song { Bar, Song, Steps }

pub fn duet(steps: Steps, leader: Str, bass: Str = ".") -> Bar {
  read_bar(steps, [leader, ".", ".", bass])
}

// A song that the leader sings alone, as in "d r | - m".
pub fn solo(steps: Steps, leader: Str) -> Song {
  Song { bars: leader.split('|').list().map(line => duet(steps, line)) }
}

// It has 48 pulses, and its figures count 6, 4, 4 and 2.
pub fn ordinary_bar() -> Bar {
  duet(4, "(s s l) (s*3 m) (r m s m) (r d)", bass: "(d d) (d d) (s, s,) (s, d)")
}

// Its first figure is Steps 1–2.
pub fn wide_triplet_bar() -> Bar { read_bar(4, ["(d r m)*2 (f s l t) d", "s", ".", "d d d d"]) }

// It begins with a breath, and its figures count 1, 2, 3 and 5.
pub fn quickening_bar() -> Bar {
  leader = ". (. s:Nko-) (l:si s:ya- m:mi) (r:ngi- m:ya- r:bo- d:nga d:we)"
  duet(4, leader, bass: ". . d:oh -")
}

// Dotting the leader's first note puts the next with the basses' "ba".
pub fn hamba_bar() -> Bar {
  duet(2, "(d:ham- r:ba) m:we", bass: "(d:si- d:ya- d:ham- s,:ba) d:we")
}

pub fn three_then_four_bar() -> Bar { duet(2, "(d r m) (f s l t)") }

// It's too fine to count, but its figures aren't.
pub fn fine_bar() -> Bar {
  duet(2, "(((d r*8) m*8) f*8) (((d*5 r*8)*5 m*8)*5 f*8)", bass: "d d")
}

// The finest rhythms have four levels of twelve heavy parts. This gives a level's first eleven.
fn eleven_parts(last: Str) -> Text { "{".*8 ".repeat(10)}{last}" }

// The first three levels each have `eleventh` and then the next level, down to `innermost`.
pub fn finest_around(eleventh: Str, innermost: Str) -> Text {
  filler = eleven_parts(eleventh)
  "{filler} ({filler} ({filler} ({innermost})*8)*8)*8"
}

// It ends with the shortest of notes. Lines with different weights for `eleventh` share no pulse.
pub fn finest_ending(eleventh: Str = ".*8") -> Text {
  finest_around(eleventh, "{eleven_parts(eleventh)} d*8")
}

// It begins with the shortest of notes, and is silent after that.
pub fn finest_beginning() -> Text {
  rests = eleven_parts(".*8")
  "(((d*8 {rests})*8 {rests})*8 {rests})*8 {rests}"
}
