// What becomes of a note that's half typed: first mistyped ones, then emptied ones, and then both.
import random
import test_tabs { BrowserTab, becomes_true, css, open_tab, role, wait }
import ./helpers { choose, draw_keys, notes, open_with, saved_song, visit, words }
import ./keyboard
import ./music/cases { solo }
import ./music/edits { Edit, apply_to_song }
import ./music/solfa { Pitch }
import ./music/song { Song }
import ./tools { Tool, edit_for }

with test_tabs

test "a mistyped note is explained, and changes nothing" {
  tab = open_tab("/")
  tab.type("Note of beat 1", "x")
  expect tab.is_visible(css(".hint"))
  tab.press("enter")
  expect not tab.is_visible(css(".hint"))
  expect tab.value("Note of beat 1") == "s" and notes(tab, 1, "leader") == "s l s"
}

test "text that isn't a note is refused whole, however she leaves the field" {
  set_time_limit(120s)
  text = each("fi", "doh'", "-x")
  tab = open_with(solo(2, "s,:ba r"))
  tab.type("Note of beat 1", text)
  match each("enter", "tab", "click") {
    "click" => tab.click("Title")
    key => tab.press(key)
  }

  expect tab.has_text(css(".toast"), "“{text}”") and tab.is_disabled("Undo")
  expect tab.value("Note of beat 1") == "s," and tab.value("Syllable of beat 1") == "ba"
  tab.reload()
  expect saved_song(tab) == solo(2, "s,:ba r") and notes(tab, 1, "leader") == "s, r"
}

test "the chart follows as she types, and a mistake can be put right" {
  tab = open_with(solo(2, "s,:ba r"))
  visit(tab, "Note of beat 1", "f")
  expect notes(tab, 1, "leader") == "f r"
  for key in ["i", "backspace", "e", "enter"] { tab.press(key) }
  expect saved_song(tab) == solo(2, "fe:ba r") and tab.count(css(".toast")) == 0
}

test "a click on the chart refuses a mistyped note, and picks what was clicked" {
  tab = open_with(solo(2, "s,:ba r | m f"))
  visit(tab, "Note of beat 1", "f i")
  tab.click("Leader, bar 2, beat 2: f")
  expect tab.has_text(css(".toast"), "“fi”") and tab.is_disabled("Undo")
  expect saved_song(tab) == solo(2, "s,:ba r | m f")
  expect tab.name_of(css(".cell.selected")) == "Leader, bar 2, beat 2: f"
}

test "a refusal in the last row leaves Redo as it was" {
  tab = open_with(solo(2, "s,:ba r"))
  for button in ["m", "Undo"] { tab.click(button) }
  visit(tab, "Note of beat 2", "f i enter")
  expect tab.value("Note of beat 2") == "r" and tab.is_disabled("Undo")
  tab.click("Redo")
  expect saved_song(tab) == solo(2, "m,:ba r")
}

test "half a note isn't saved even if she never leaves its field" {
  tab = open_with(solo(2, "s,:ba r"))
  visit(tab, "Note of beat 1", each("f i", "end backspace backspace"))
  tab.reload()
  expect saved_song(tab) == solo(2, "s,:ba r")
}

test "a refusal keeps what another tab has changed since she began to type" {
  tab = open_with(solo(2, "s,:ba r | m"))
  other = open_tab("/")
  visit(tab, "Note of beat 1", "f")
  for button in ["Next bar", "l"] { other.click(button) }
  expect becomes_true(1s, () => notes(tab, 2, "leader") == "l")
  for key in ["i", "enter"] { tab.press(key) }
  expect saved_song(tab) == solo(2, "s,:ba r | l")
}

test "the keypad acts on a mistyped note as it was before" {
  tab = open_with(solo(2, "s,:ba r"))
  tab.type("Note of beat 1", "fi")
  tab.click("l")
  expect saved_song(tab) == solo(2, "l,:ba r")
  tab.click("Undo")
  expect saved_song(tab) == solo(2, "s,:ba r") and tab.is_disabled("Undo")
}

test "clearing a note to retype it keeps its syllable" {
  tab = open_tab("/")
  tab.type("Note of beat 2", "")
  tab.type("Note of beat 2", "t")
  expect notes(tab, 1, "leader") == "s t s" and words(tab, 1, "leader") == "Wo- za- ni"
}

test "an emptied note becomes a rest in its own voice, when another is picked" {
  tab = open_tab("/")
  tab.type("Note of beat 1", "")
  tab.click(role(:tab, "Bass"))
  expect notes(tab, 1, "leader") == "· l s" and notes(tab, 1, "bass") == "d s,"
}

test "Enter makes an emptied note a rest, even in the last row" {
  tab = open_tab("/")
  tab.type("Note of beat 3", "")
  tab.press("enter")
  expect notes(tab, 1, "leader") == "s l ·"
}

test "the row that she picks stays picked, as an emptied note becomes a rest" {
  tab = open_tab("/")
  tab.type("Note of beat 1", "")
  tab.click(css("#row-2 .length"))
  tab.click("m")
  expect notes(tab, 1, "leader") == "· l m"
}

test "Undo goes back to the emptied note's row, though she had picked another" {
  tab = open_with(solo(3, "d r m"))
  tab.type("Note of beat 2", "")
  tab.click(css("#row-2 .length"))
  tab.click("Undo")
  expect tab.name_of(css(".cell.selected")) == "Leader, bar 1, beat 2: r"
}

test "the Undo button can take back an emptied note, though it's the first change" {
  tab = open_with(solo(2, "d:ka r"))
  tab.type("Note of beat 1", "")
  tab.click("Undo")
  expect saved_song(tab) == solo(2, "d:ka r") and not tab.is_disabled("Redo")
}

test "an emptied note is forgotten if another tab deletes its bar" {
  tab = open_with(solo(2, "d r | m f s"))
  other = open_tab("/")
  tab.click("Next bar")
  tab.type("Note of beat {each(1, 3)}", "")
  other.click("Next bar")
  choose(other, "Delete this bar")
  expect becomes_true(1s, () => tab.texts(css("h2")) == ["Bar 1 of 1"])
  tab.click("Title")
  expect saved_song(tab) == solo(2, "d r") and tab.count(css(".toast")) == 0
}

test "Dot finds an emptied note a rest, and one Undo brings the note back" {
  tab = open_with(solo(2, "d':ka r"))
  tab.type("Note of beat 1", "")
  tab.click("Dot")
  expect saved_song(tab) == solo(2, ". r")
  expect tab.has_text(css(".toast"), "Only a note can be dotted")
  tab.click("Undo")
  expect saved_song(tab) == solo(2, "d':ka r") and tab.is_disabled("Undo")
}

test "emptying a note makes no difference to what a click then picks" {
  target = each(
    css("#row-2 .length"),
    css("#row-2 .place"),
    css("#syllable-2"),
    role(:tab, "Bass"),
    role(:button, "Alto, bar 3, part 2.1: r ka-"),
  )
  (tab, untouched) = (open_tab("/"), open_tab("/", browser: "other"))
  tab.type("Note of beat 1", "")
  tab.click(target)
  untouched.click(target)
  expect notes(tab, 1, "leader") == "· l s"
  expect tab.attribute(css(".selected"), "aria-label")
    == untouched.attribute(css(".selected"), "aria-label")
}

test "the keypad keeps an emptied note's syllable and octave, as one step to undo" {
  tab = open_with(solo(2, "d':Wo- r"))
  tab.type("Note of beat 1", "")
  tab.click("s")
  expect notes(tab, 1, "leader") == "s' r" and words(tab, 1, "leader") == "Wo-"
  tab.click("Undo")
  expect saved_song(tab) == solo(2, "d':Wo- r")
  tab.type("Note of beat 1", "")
  tab.click("Title")
  expect saved_song(tab) == solo(2, ". r")
}

// The first beat as it is now, and after each press of Undo.
fn undo_all(tab: BrowserTab) -> List<Text> {
  var seen = List<Text>()
  loop {
    seen.push("{tab.value("Note of beat 1")} {tab.value("Syllable of beat 1")}")
    if tab.is_disabled("Undo") { return seen }
    tab.click("Undo")
  }
}

type Erasing = not_at_all | at_once | by_letter

test "however a note was emptied, a note key does just what it would have done" {
  set_time_limit(120s)
  (button, is_touch) = (role(:button, each("s", "d", "Octave up")), each(false, true))
  tab = open_with(solo(2, "d':Wo- r"))
  for retyped in [false, true] {
    var outcomes = List<List<Text>>()
    for erasing in Erasing.all {
      tab.focus("Note of beat 1")
      if retyped { tab.type("Note of beat 1", "fe,") }
      if erasing == :at_once { tab.type("Note of beat 1", "") }
      if erasing == :by_letter {
        tab.press("end")
        while tab.value("Note of beat 1") != "" { tab.press("backspace") }
      }

      if is_touch { tab.tap(button) } else { tab.click(button) }
      tab.click("Title")
      outcomes.push(undo_all(tab))
      expect (erasing, outcomes.last()) == (erasing, outcomes.first())
    }
  }
}

test "Ctrl+Z in an emptied note puts it back, and undoes nothing else" {
  tab = open_tab("/")
  choose(tab, "Copy Leader to Tenor")
  tab.type("Note of beat 1", "")
  tab.press("ctrl+z")
  tab.press("enter")
  expect words(tab, 1, "leader") == "Wo- za- ni" and words(tab, 1, "tenor") == "Wo- za- ni"
}

test "a half-typed note isn't applied to the part that takes its row" {
  tab = open_tab("/")
  tab.type("Note of beat 1", "")
  tab.press("ctrl+down")
  expect notes(tab, 1, "leader") == "l s s"
}

test "a shortcut acts on an erased note as it was before" {
  tab = open_with(solo(2, "(d':ka r) m"))
  visit(tab, "Note of part 1.1", "end backspace backspace ctrl+.")
  expect saved_song(tab) == solo(2, "(d':ka*3 r) m")
  tab.click("Undo")
  expect saved_song(tab) == solo(2, "(d':ka r) m") and tab.is_disabled("Undo")
}

// A bar has been repeated and a line copied, so Undo and Redo each lead to a line that's the same.
fn among_equal_lines(browser: Str) -> BrowserTab {
  tab = open_tab("/", browser: browser)
  for choice in ["Repeat this bar", "Copy Leader to Tenor"] { choose(tab, choice) }

  tab.click("Undo")
  tab
}

test "a shortcut acts on an emptied note as if it hadn't been emptied" {
  set_time_limit(120s)
  keys = keyboard.commands[each(0..keyboard.commands.size)].keys.replace("mod", "ctrl")
  (tab, untouched) = (among_equal_lines("one"), among_equal_lines("other"))
  at_first = saved_song(tab) else panic("it's been changed, so it's saved")
  tab.type("Note of beat 2", "")
  tab.press(keys)
  tab.click("Title")

  // Ctrl+Z only takes back the emptying.
  untouched.press_in("Note of beat 2", keys)
  expect saved_song(tab) == if keys == "ctrl+z" { some(at_first) } else { saved_song(untouched) }
}

// What the whole of a field's text makes of a row, in shorthand. It's none if the text is mistyped.
fn meaning_of(text: Str, row: Str) -> Text? {
  if text == "" { return "." }
  if text == "-" { return "-" }
  if Pitch.parse(text) is none { return none }
  "{text}:{row.cut(':').1 else ""}"
}

fn song_with(row: Str) -> Song { solo(2, "(m {row} r) s") }

fn after_edit(row: Str, change: Edit) -> Song {
  apply_to_song(song_with(row), 0, :leader, [0, 1], change).song catch _ { song_with(row) }
}

test "however a note's field is left, all of its text counts or none of it does" {
  set_time_limit(120s)
  (row, seed) = each(("s,:ba", 0), ("d':ka", 1), (".", 2), ("-", 3))
  var rng = random.new(u64(seed))
  tab = open_with(song_with(row))
  exits: List<Text> = ["enter", "tab", "up", "click", "keypad", "ctrl+z", "shortcut"]
  for exit in exits + exits + exits {
    visit(tab, "Note of part 1.2", draw_keys(edit rng))
    text = tab.value("Note of part 1.2")
    meaning = meaning_of(text, row)
    left: Text = meaning else row
    acted_on: Text = if text == "" { row } else { left }
    expected = match exit {
      "click" => {
        tab.click("Title")
        song_with(left)
      }
      "keypad" => {
        tab.click("Split in 3")
        after_edit(left, :local(:split(3)))
      }
      "shortcut" => {
        tool = Tool.all[rng.below(Tool.all.size)]
        tab.press(tool.keys.replace("mod", "ctrl"))
        after_edit(acted_on, edit_for(tool))
      }
      key => {
        tab.press(key)
        song_with(if key == "ctrl+z" { row } else { left })
      }
    }

    tab.click("Title")
    expect (text, exit, saved_song(tab)) == (text, exit, some(expected))
    is_named = tab.texts(css(".toast")).any(message => message.contains("“{text}”"))
    expect (text, exit, is_named) == (text, exit, meaning is none and exit != "ctrl+z")

    // On the way back there's nothing but what she typed in full.
    while not tab.is_disabled("Undo") {
      tab.click("Undo")
      expect saved_song(tab) == song_with(left) or saved_song(tab) == song_with(row)
    }

    expect saved_song(tab) == song_with(row)
    wait(10s)
  }
}
