// What a visit to one of a row's fields leaves in the song, and in Undo.
import test_tabs { BrowserTab, open_tab }
import ./helpers { open_with, saved_song, solo }

with test_tabs

// A field's text is selected as it's entered, so the first letter replaces it.
fn visit(tab: BrowserTab, field: Str, keys: Str) {
  tab.click(field)
  tab.press("ctrl+a")
  for key in keys.words() { tab.press(key) }
}

test "one Undo gives back the row as it was before the visit" {
  (row, field, keys) = each(
    ("s,:ba", "Note", "end backspace backspace"),
    ("s,:ba", "Note", "end backspace backspace enter"),
    (".", "Note", "s ,"),
    (".", "Syllable", "h a m"),
    ("-", "Note", "f e"),
  )
  tab = open_with(solo(2, "{row} r"))
  visit(tab, "{field} of beat 1", keys)
  if each(false, true) { tab.press("ctrl+z") } else { tab.click("Undo") }
  tab.click("Title")
  expect saved_song(tab) == solo(2, "{row} r") and tab.is_disabled("Undo")
}

test "a note and then its syllable are two steps" {
  tab = open_with(solo(1, "."))
  visit(tab, "Note of beat 1", "s ,")
  visit(tab, "Syllable of beat 1", "h a m")
  for (button, row) in [("Undo", "s,"), ("Undo", "."), ("Redo", "s,"), ("Redo", "s,:ham")] {
    tab.click(button)
    expect saved_song(tab) == solo(1, row)
  }
}
