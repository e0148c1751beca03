// Where Undo and Redo stop.
import random
import test_tabs { open_tab, role }
import ./helpers { draw_keys, open_with, saved_song, visit, words }
import ./music/cases { solo }

with test_tabs

test "one Undo gives back the row as it was before the visit" {
  (row, field, keys) = each(
    ("s,:ba", "Note", "end backspace backspace"),
    ("s,:ba", "Note", "end backspace backspace enter"),
    (".", "Note", "s ,"),
    (".", "Syllable", "h a m"),
    ("-", "Note", "f e"),
  )
  tab = open_with(solo(2, "{row} r"))
  visit(tab, "{field} of beat 1", keys)
  if each(false, true) { tab.press("ctrl+z") } else { tab.click("Undo") }
  tab.click("Title")
  expect saved_song(tab) == solo(2, "{row} r") and tab.is_disabled("Undo")
}

test "a note and then its syllable are two steps" {
  tab = open_with(solo(1, "."))
  visit(tab, "Note of beat 1", "s ,")
  visit(tab, "Syllable of beat 1", "h a m")
  for (button, row) in [("Undo", "s,"), ("Undo", "."), ("Redo", "s,"), ("Redo", "s,:ham")] {
    tab.click(button)
    expect saved_song(tab) == solo(1, row)
  }
}

test "typing a syllable is one step to undo, and a refused edit is none" {
  tab = open_tab("/")
  tab.click("Indent")
  expect tab.is_disabled("Undo")
  tab.type("Syllable of beat 1", "H")
  tab.type("Syllable of beat 1", "Ha")
  tab.click("Rest")
  tab.click("Undo")
  expect words(tab, 1, "leader") == "Ha za- ni"
  tab.click("Undo")
  expect words(tab, 1, "leader") == "Wo- za- ni" and tab.is_disabled("Undo")
  tab.click("Redo")
  expect words(tab, 1, "leader") == "Ha za- ni"
}

test "Undo brings back a syllable that she came back to and typed over" {
  tab = open_tab("/")
  tab.type("Syllable of beat 1", "Thu-")
  tab.click("Next bar")
  tab.click("Previous bar")
  tab.type("Syllable of beat 1", "x")
  tab.click("Undo")
  expect words(tab, 1, "leader") == "Thu- za- ni"
}

test "each visit to a field is one step to undo, wherever she goes in between" {
  (field, values) = each(
    ("Syllable of beat 1", ["H", "Ha", "x", "xo"]),
    ("Note of beat 1", ["f", "fe", "t", "ta"]),
    ("Title", ["S", "Si", "x", "xo"]),
    ("Tempo", ["70", "80", "90", "100"]),
  )
  tab = open_tab("/")
  at_first = tab.value(field)
  for value in values[..2] { tab.type(field, value) }
  tab.click(each("Note of beat 2", "Hear Alto", "Teach this bar"))
  for value in values[2..] { tab.type(field, value) }
  for expected in [values[1], at_first[..]] {
    tab.click("Undo")
    expect tab.value(field) == expected
  }

  expect tab.is_disabled("Undo")
}

test "two presses of one key are one step, and a press of another is the next" {
  tab = open_with(solo(2, "s,:ba r"))
  for button in ["Octave up", "Octave up", "l"] { tab.click(role(:button, button)) }
  expect saved_song(tab) == solo(2, "l':ba r")
  for line in ["s':ba r", "s,:ba r"] {
    tab.click("Undo")
    expect saved_song(tab) == solo(2, line)
  }

  expect tab.is_disabled("Undo")
}

test "a syllable that's typed on a tie makes it a doh, as one step" {
  tab = open_with(solo(2, "s:ha -"))
  visit(tab, "Syllable of beat 2", "l e")
  expect saved_song(tab) == solo(2, "s:ha d:le")
  tab.click("Undo")
  expect saved_song(tab) == solo(2, "s:ha -")
}

test "Undo goes back 200 steps, and no further" {
  set_time_limit(240s)
  tab = open_with(solo(1, "d"))
  for click in 0..201 { tab.click(role(:button, ["r", "m", "f"][click % 3])) }
  for _ in 0..200 { tab.click("Undo") }
  expect saved_song(tab) == solo(1, "r") and tab.is_disabled("Undo")
}

test "whatever is typed, Undo and Redo stop at just the songs that she left a field with" {
  set_time_limit(120s)
  var rng = random.new(u64(each(0..4)))
  var stops = [solo(2, "s,:ba . - (d':ka .)")].list()
  tab = open_with(stops[0])
  for _ in 0..20 {
    place = ["beat 1", "beat 2", "beat 3", "part 4.1", "part 4.2"][rng.below(5)]
    visit(tab, "{["Note", "Note", "Syllable"][rng.below(3)]} of {place}", draw_keys(edit rng))
    if rng.below(2) == 0 { tab.press("enter") }
    tab.click("Title")
    left = saved_song(tab) else panic("it was saved before it was opened")
    if left != stops.last() { stops.push(left) }
  }

  for (button, songs) in [("Undo", stops.reversed()), ("Redo", stops)] {
    for song in songs[1..] {
      tab.click(button)
      expect saved_song(tab) == song
    }

    expect tab.is_disabled(button)
  }
}
