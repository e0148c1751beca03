// What a visit to one of a row's fields leaves in the song, and in Undo.
import random
import test_tabs { BrowserTab, css }
import ./helpers { notes, open_with, saved_song, solo }

with test_tabs

// A field's text is selected as it's entered, so the first letter replaces it.
fn visit(tab: BrowserTab, field: Str, keys: Str) {
  tab.click(field)
  tab.press("ctrl+a")
  for key in keys.words() { tab.press(key) }
}

test "one Undo gives back the row as it was before the visit" {
  (row, field, keys) = each(
    ("s,:ba", "Note", "end backspace backspace"),
    ("s,:ba", "Note", "end backspace backspace enter"),
    (".", "Note", "s ,"),
    (".", "Syllable", "h a m"),
    ("-", "Note", "f e"),
  )
  tab = open_with(solo(2, "{row} r"))
  visit(tab, "{field} of beat 1", keys)
  if each(false, true) { tab.press("ctrl+z") } else { tab.click("Undo") }
  tab.click("Title")
  expect saved_song(tab) == solo(2, "{row} r") and tab.is_disabled("Undo")
}

test "a note and then its syllable are two steps" {
  tab = open_with(solo(1, "."))
  visit(tab, "Note of beat 1", "s ,")
  visit(tab, "Syllable of beat 1", "h a m")
  for (button, row) in [("Undo", "s,"), ("Undo", "."), ("Redo", "s,"), ("Redo", "s,:ham")] {
    tab.click(button)
    expect saved_song(tab) == solo(1, row)
  }
}

test "text that isn't a note is refused whole, however she leaves the field" {
  set_time_limit(120s)
  text = each("fi", "doh'", "-x")
  tab = open_with(solo(2, "s,:ba r"))
  tab.type("Note of beat 1", text)
  match each("enter", "tab", "click") {
    "click" => tab.click("Title")
    key => tab.press(key)
  }

  expect tab.has_text(css(".toast"), "“{text}”") and tab.is_disabled("Undo")
  expect tab.value("Note of beat 1") == "s," and tab.value("Syllable of beat 1") == "ba"
  tab.reload()
  expect saved_song(tab) == solo(2, "s,:ba r") and notes(tab, 1, "leader") == "s, r"
}

test "the chart follows as she types, and a mistake can be put right" {
  tab = open_with(solo(2, "s,:ba r"))
  visit(tab, "Note of beat 1", "f")
  expect notes(tab, 1, "leader") == "f r"
  for key in ["i", "backspace", "e", "enter"] { tab.press(key) }
  expect saved_song(tab) == solo(2, "fe:ba r") and tab.count(css(".toast")) == 0
}

test "the keypad acts on a mistyped note as it was before" {
  tab = open_with(solo(2, "s,:ba r"))
  tab.type("Note of beat 1", "fi")
  tab.click("l")
  expect saved_song(tab) == solo(2, "l,:ba r")
  tab.click("Undo")
  expect saved_song(tab) == solo(2, "s,:ba r") and tab.is_disabled("Undo")
}

test "a shortcut acts on an erased note as it was before" {
  tab = open_with(solo(2, "(d':ka r) m"))
  visit(tab, "Note of part 1.1", "end backspace backspace ctrl+.")
  expect saved_song(tab) == solo(2, "(d':ka*3 r) m")
  tab.click("Undo")
  expect saved_song(tab) == solo(2, "(d':ka r) m") and tab.is_disabled("Undo")
}

// These run through notes, ties, empty fields and mistakes, in any order.
const bursts: List<Text> = [
  "s ,", "f e", "d '", "f i", "d o h", "l", "'", "-", "x", "backspace", "end backspace",
  "end backspace backspace backspace", "ctrl+a backspace", "ctrl+a m", "ctrl+a -",
]

fn draw_keys(edit rng: random.Rng) -> Text {
  List.filled_by(1 + rng.below(3), _ => copy bursts[rng.below(bursts.size)]).join(" ")
}

test "whatever is typed, Undo and Redo stop at just the songs that she left a field with" {
  set_time_limit(120s)
  var rng = random.new(u64(each(0..4)))
  var stops = [solo(2, "s,:ba . - (d':ka .)")].list()
  tab = open_with(stops[0])
  for _ in 0..20 {
    place = ["beat 1", "beat 2", "beat 3", "part 4.1", "part 4.2"][rng.below(5)]
    visit(tab, "{["Note", "Note", "Syllable"][rng.below(3)]} of {place}", draw_keys(edit rng))
    if rng.below(2) == 0 { tab.press("enter") }
    tab.click("Title")
    left = saved_song(tab) else panic("it was saved before it was opened")
    if left != stops.last() { stops.push(left) }
  }

  for (button, songs) in [("Undo", stops.reversed()), ("Redo", stops)] {
    for song in songs[1..] {
      tab.click(button)
      expect saved_song(tab) == song
    }

    expect tab.is_disabled(button)
  }
}
