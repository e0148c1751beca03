test "every pitch reads back from its label" (pitch: Pitch) {
  expect Pitch.parse(pitch.label()) == pitch
}

test "commas go down an octave and apostrophes go up" {
  expect Pitch.parse("s,")?.semitones_above_doh() == -5
  expect Pitch.parse("fe")?.semitones_above_doh() == 6
  expect Pitch.parse(" M’ ")?.semitones_above_doh() == 16
}

test "anything else isn't a pitch" {
  expect Pitch.parse(each("", "x", ",", "d,'", "d'''", ",d", "d,r", "é")) is none
}

expect major_scale.map(degree => degree.semitones) == [0, 2, 4, 5, 7, 9, 11]
