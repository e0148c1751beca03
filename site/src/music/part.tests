import ./shorthand { read_line }

test "shorthand spells out an outline" {
  note = Note { pitch: Pitch { degree: :s, octave: -1 }, syllable: "Wo-" }
  inner: Parts = [Part { body: :single(:note(note)), weight: 3 }, Part { body: :single(:tie) }]
  expect read_line("(s,:Wo-*3 -)*2 .").beats == [Part { body: :group(inner), weight: 2 }, silence]
}

test "an outline is measured by its deepest part, and by its notes, rests and ties" {
  beats = read_line("d (r (m . -)) (f s)").beats
  expect levels(beats) == 3
  expect sound_count(beats) == 7
}

test "a path finds a part, or nothing" {
  beats = read_line("d (r (m . -))").beats
  expect part_at(beats, [1, 1, 1]) == silence
  expect part_at(beats, [0, 0]) is none
  expect part_at(beats, [2]) is none
  expect part_at(beats, []) is none
}
