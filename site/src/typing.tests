// What a visit to one of a row's fields leaves in the song, and in Undo.
import random
import test_tabs { BrowserTab }
import ./helpers { open_with, saved_song, solo }

with test_tabs

// A field's text is selected as it's entered, so the first letter replaces it.
fn visit(tab: BrowserTab, field: Str, keys: Str) {
  tab.click(field)
  tab.press("ctrl+a")
  for key in keys.words() { tab.press(key) }
}

test "one Undo gives back the row as it was before the visit" {
  (row, field, keys) = each(
    ("s,:ba", "Note", "end backspace backspace"),
    ("s,:ba", "Note", "end backspace backspace enter"),
    (".", "Note", "s ,"),
    (".", "Syllable", "h a m"),
    ("-", "Note", "f e"),
  )
  tab = open_with(solo(2, "{row} r"))
  visit(tab, "{field} of beat 1", keys)
  if each(false, true) { tab.press("ctrl+z") } else { tab.click("Undo") }
  tab.click("Title")
  expect saved_song(tab) == solo(2, "{row} r") and tab.is_disabled("Undo")
}

test "a note and then its syllable are two steps" {
  tab = open_with(solo(1, "."))
  visit(tab, "Note of beat 1", "s ,")
  visit(tab, "Syllable of beat 1", "h a m")
  for (button, row) in [("Undo", "s,"), ("Undo", "."), ("Redo", "s,"), ("Redo", "s,:ham")] {
    tab.click(button)
    expect saved_song(tab) == solo(1, row)
  }
}

// These run through notes, ties, empty fields and mistakes, in any order.
const bursts: List<Text> = [
  "s ,", "f e", "d '", "f i", "d o h", "l", "'", "-", "x", "backspace", "end backspace",
  "end backspace backspace backspace", "ctrl+a backspace", "ctrl+a m", "ctrl+a -",
]

fn draw_keys(edit rng: random.Rng) -> Text {
  List.filled_by(1 + rng.below(3), _ => copy bursts[rng.below(bursts.size)]).join(" ")
}

test "whatever is typed, Undo and Redo stop at just the songs that she left a field with" {
  set_time_limit(120s)
  var rng = random.new(u64(each(0..4)))
  var stops = [solo(2, "s,:ba . - (d':ka .)")].list()
  tab = open_with(stops[0])
  for _ in 0..20 {
    place = ["beat 1", "beat 2", "beat 3", "part 4.1", "part 4.2"][rng.below(5)]
    visit(tab, "{["Note", "Note", "Syllable"][rng.below(3)]} of {place}", draw_keys(edit rng))
    if rng.below(2) == 0 { tab.press("enter") }
    tab.click("Title")
    left = saved_song(tab) else panic("it was saved before it was opened")
    if left != stops.last() { stops.push(left) }
  }

  for (button, songs) in [("Undo", stops.reversed()), ("Redo", stops)] {
    for song in songs[1..] {
      tab.click(button)
      expect saved_song(tab) == song
    }

    expect tab.is_disabled(button)
  }
}
