// What a visit to one of a row's fields leaves in the song, and in Undo.
import random
import test_tabs { BrowserTab, becomes_true, css, open_tab, wait }
import ./helpers { notes, open_with, saved_song, solo }
import ./music/edits { Edit, apply_to_song }
import ./music/solfa { Pitch }
import ./music/song { Song }
import ./tools { Tool, edit_for }

with test_tabs

// A field's text is selected as it's entered, so the first letter replaces it.
fn visit(tab: BrowserTab, field: Str, keys: Str) {
  tab.click(field)
  tab.press("ctrl+a")
  for key in keys.words() { tab.press(key) }
}

test "one Undo gives back the row as it was before the visit" {
  (row, field, keys) = each(
    ("s,:ba", "Note", "end backspace backspace"),
    ("s,:ba", "Note", "end backspace backspace enter"),
    (".", "Note", "s ,"),
    (".", "Syllable", "h a m"),
    ("-", "Note", "f e"),
  )
  tab = open_with(solo(2, "{row} r"))
  visit(tab, "{field} of beat 1", keys)
  if each(false, true) { tab.press("ctrl+z") } else { tab.click("Undo") }
  tab.click("Title")
  expect saved_song(tab) == solo(2, "{row} r") and tab.is_disabled("Undo")
}

test "a note and then its syllable are two steps" {
  tab = open_with(solo(1, "."))
  visit(tab, "Note of beat 1", "s ,")
  visit(tab, "Syllable of beat 1", "h a m")
  for (button, row) in [("Undo", "s,"), ("Undo", "."), ("Redo", "s,"), ("Redo", "s,:ham")] {
    tab.click(button)
    expect saved_song(tab) == solo(1, row)
  }
}

test "text that isn't a note is refused whole, however she leaves the field" {
  set_time_limit(120s)
  text = each("fi", "doh'", "-x")
  tab = open_with(solo(2, "s,:ba r"))
  tab.type("Note of beat 1", text)
  match each("enter", "tab", "click") {
    "click" => tab.click("Title")
    key => tab.press(key)
  }

  expect tab.has_text(css(".toast"), "“{text}”") and tab.is_disabled("Undo")
  expect tab.value("Note of beat 1") == "s," and tab.value("Syllable of beat 1") == "ba"
  tab.reload()
  expect saved_song(tab) == solo(2, "s,:ba r") and notes(tab, 1, "leader") == "s, r"
}

test "the chart follows as she types, and a mistake can be put right" {
  tab = open_with(solo(2, "s,:ba r"))
  visit(tab, "Note of beat 1", "f")
  expect notes(tab, 1, "leader") == "f r"
  for key in ["i", "backspace", "e", "enter"] { tab.press(key) }
  expect saved_song(tab) == solo(2, "fe:ba r") and tab.count(css(".toast")) == 0
}

test "a refusal in the last row leaves Redo as it was" {
  tab = open_with(solo(2, "s,:ba r"))
  for button in ["m", "Undo"] { tab.click(button) }
  visit(tab, "Note of beat 2", "f i enter")
  expect tab.value("Note of beat 2") == "r" and tab.is_disabled("Undo")
  tab.click("Redo")
  expect saved_song(tab) == solo(2, "m,:ba r")
}

test "half a note isn't saved even if she never leaves its field" {
  tab = open_with(solo(2, "s,:ba r"))
  visit(tab, "Note of beat 1", each("f i", "end backspace backspace"))
  tab.reload()
  expect saved_song(tab) == solo(2, "s,:ba r")
}

test "a refusal keeps what another tab has changed since she began to type" {
  tab = open_with(solo(2, "s,:ba r | m"))
  other = open_tab("/")
  visit(tab, "Note of beat 1", "f")
  for button in ["Next bar", "l"] { other.click(button) }
  expect becomes_true(1s, () => notes(tab, 2, "leader") == "l")
  for key in ["i", "enter"] { tab.press(key) }
  expect saved_song(tab) == solo(2, "s,:ba r | l")
}

test "the keypad acts on a mistyped note as it was before" {
  tab = open_with(solo(2, "s,:ba r"))
  tab.type("Note of beat 1", "fi")
  tab.click("l")
  expect saved_song(tab) == solo(2, "l,:ba r")
  tab.click("Undo")
  expect saved_song(tab) == solo(2, "s,:ba r") and tab.is_disabled("Undo")
}

test "a shortcut acts on an erased note as it was before" {
  tab = open_with(solo(2, "(d':ka r) m"))
  visit(tab, "Note of part 1.1", "end backspace backspace ctrl+.")
  expect saved_song(tab) == solo(2, "(d':ka*3 r) m")
  tab.click("Undo")
  expect saved_song(tab) == solo(2, "(d':ka r) m") and tab.is_disabled("Undo")
}

// These run through notes, ties, empty fields and mistakes, in any order.
const bursts: List<Text> = [
  "s ,", "f e", "d '", "f i", "d o h", "l", "'", "-", "x", "backspace", "end backspace",
  "end backspace backspace backspace", "ctrl+a backspace", "ctrl+a m", "ctrl+a -",
]

fn draw_keys(edit rng: random.Rng) -> Text {
  List.filled_by(1 + rng.below(3), _ => copy bursts[rng.below(bursts.size)]).join(" ")
}

test "whatever is typed, Undo and Redo stop at just the songs that she left a field with" {
  set_time_limit(120s)
  var rng = random.new(u64(each(0..4)))
  var stops = [solo(2, "s,:ba . - (d':ka .)")].list()
  tab = open_with(stops[0])
  for _ in 0..20 {
    place = ["beat 1", "beat 2", "beat 3", "part 4.1", "part 4.2"][rng.below(5)]
    visit(tab, "{["Note", "Note", "Syllable"][rng.below(3)]} of {place}", draw_keys(edit rng))
    if rng.below(2) == 0 { tab.press("enter") }
    tab.click("Title")
    left = saved_song(tab) else panic("it was saved before it was opened")
    if left != stops.last() { stops.push(left) }
  }

  for (button, songs) in [("Undo", stops.reversed()), ("Redo", stops)] {
    for song in songs[1..] {
      tab.click(button)
      expect saved_song(tab) == song
    }

    expect tab.is_disabled(button)
  }
}

// What the whole of a field's text makes of a row, in shorthand. It's none if the text is mistyped.
fn meaning_of(text: Str, row: Str) -> Text? {
  if text == "" { return "." }
  if text == "-" { return "-" }
  if Pitch.parse(text) is none { return none }
  "{text}:{row.cut(':').1 else ""}"
}

fn song_with(row: Str) -> Song { solo(2, "(m {row} r) s") }

fn after_edit(row: Str, change: Edit) -> Song {
  apply_to_song(song_with(row), 0, :leader, [0, 1], change).song catch _ { song_with(row) }
}

test "however a note's field is left, all of its text counts or none of it does" {
  set_time_limit(120s)
  (row, seed) = each(("s,:ba", 0), ("d':ka", 1), (".", 2), ("-", 3))
  var rng = random.new(u64(seed))
  tab = open_with(song_with(row))
  exits: List<Text> = ["enter", "tab", "up", "click", "keypad", "ctrl+z", "shortcut"]
  for exit in exits + exits + exits {
    visit(tab, "Note of part 1.2", draw_keys(edit rng))
    text = tab.value("Note of part 1.2")
    meaning = meaning_of(text, row)
    left: Text = meaning else row
    acted_on: Text = if text == "" { row } else { left }
    expected = match exit {
      "click" => {
        tab.click("Title")
        song_with(left)
      }
      "keypad" => {
        tab.click("Split in 3")
        after_edit(left, :split(3))
      }
      "shortcut" => {
        tool = Tool.all[rng.below(Tool.all.size)]
        tab.press(tool.keys.replace("mod", "ctrl"))
        after_edit(acted_on, edit_for(tool))
      }
      key => {
        tab.press(key)
        song_with(if key == "ctrl+z" { row } else { left })
      }
    }

    tab.click("Title")
    expect (text, exit, saved_song(tab)) == (text, exit, some(expected))
    is_named = tab.texts(css(".toast")).any(message => message.contains("“{text}”"))
    expect (text, exit, is_named) == (text, exit, meaning is none and exit != "ctrl+z")

    // On the way back there's nothing but what she typed in full.
    while not tab.is_disabled("Undo") {
      tab.click("Undo")
      expect saved_song(tab) == song_with(left) or saved_song(tab) == song_with(row)
    }

    expect saved_song(tab) == song_with(row)
    wait(10s)
  }
}
