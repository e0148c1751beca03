import test_tabs { css, open_tab, role }
import ./helpers { lengths, notes, open_bar, open_with, saved_song, words }
import ./music/cases { duet, solo }
import ./music/samples
import ./music/shorthand { read_line }

with test_tabs

test "a beat is split, filled in from the keypad, and merged again" {
  tab = open_tab("/")
  tab.click("Split in 3")
  expect lengths(tab) == "2/3 2/9 2/9 2/9 2/3 2/3"
  tab.click("Octave up")
  tab.click("m")
  tab.click("Leader, bar 1, part 1.2: s")
  tab.click("Tie")
  tab.click("Leader, bar 1, part 1.3: s")
  tab.click("Rest")
  expect notes(tab, 1, "leader") == "m' – · l s" and tab.is_disabled("Octave down")
  expect tab.texts(css("#bar-1 .pulses")) == ["18 pulses"]
  tab.click("Merge")
  expect notes(tab, 1, "leader") == "m' l s" and words(tab, 1, "leader") == "Wo- za- ni"
}

test "an indented beat is squeezed in, and outdenting puts it back" {
  tab = open_tab("/")
  tab.click("Leader, bar 1, beat 2: l za-")
  tab.click("Indent")
  expect notes(tab, 1, "leader") == "s l · s" and lengths(tab) == "2/3 1/3 1/3 2/3 2/3"
  tab.click("Outdent")
  expect notes(tab, 1, "leader") == "s l s" and lengths(tab) == "2/3 2/3 2/3"
}

test "an indented note is still held by the tie after it, and outdenting puts it back" {
  (steps, written, indented) = each((3, "d r -", "(d r) - -"), (2, "d r | - m", "(d r) - | - m"))
  tab = open_with(solo(steps, written))
  tab.click("Leader, bar 1, beat 2: r")
  tab.click("Indent")
  expect tab.count(css(".breath")) == 0
  expect saved_song(tab) == solo(steps, indented)
  tab.click("Outdent")
  expect saved_song(tab) == solo(steps, written)
}

test "beats are added, moved and removed" {
  tab = open_tab("/")
  tab.click("Later")
  tab.click("Later")
  tab.click("Earlier")
  expect words(tab, 1, "leader") == "za- Wo- ni"
  tab.click("Add")
  expect lengths(tab) == "1/2 1/2 1/2 1/2"
  expect tab.count(css("#bar-1 .entry")) == 2
  for _ in 0..8 { tab.click("Remove") }
  expect lengths(tab) == "2" and tab.is_visible("A bar needs at least one beat.")
}

const warning = "This voice's other notes in the bar have moved. Undo puts them back."

test "Remove clears a beat before it takes it away, and then says that the others have moved" {
  tab = open_with(solo(3, "(d r) m f"))
  tab.click("Leader, bar 1, part 1.2: r")
  for left in ["d m f", ". m f"] {
    tab.click("Remove")
    expect notes(tab, 1, "leader") == left.replace(".", "·") and lengths(tab) == "1 1 1"
    expect not tab.is_visible(warning)
  }

  tab.click("Remove")
  expect notes(tab, 1, "leader") == "m f" and lengths(tab) == "3/2 3/2" and tab.is_visible(warning)
  tab.click("Undo")
  expect saved_song(tab) == solo(3, ". m f")
}

test "Add says that the other notes have moved, if there are any" {
  (leader, is_warned) = each(("d r m", true), (". . .", false))
  tab = open_with(solo(3, leader))
  tab.focus("Note of beat 3")
  tab.click("Add")
  expect lengths(tab) == "3/4 3/4 3/4 3/4" and tab.is_visible(warning) == is_warned
}

test "a weight is warned of when another note begins or ends elsewhere, even a held one" {
  (leader, place, is_warned) = each(
    (". | d r", "beat 1", true),
    (". | d .", "beat 2", true),
    ("d | - .", "beat 2", true),
    (". | - .", "beat 2", false),
    (". | d .", "beat 1", false),
    (". | d -", "beat 1", false),
    (". | (d r) m", "part 1.1", false),
  )
  tab = open_with(solo(2, leader))
  tab.click("Next bar")
  tab.type("Weight of {place}", "×2")
  expect tab.value("Weight of {place}") == "2" and tab.is_visible(warning) == is_warned
}

test "a dotted note stays picked, and one Undo takes the dot back" {
  tab = open_with(solo(2, "(d r m f) s"))
  tab.click("Leader, bar 1, part 1.2: r")
  tab.click("Dot")
  expect saved_song(tab) == solo(2, "(d*2 r*3 m f*2) s") and lengths(tab) == "1 1/4 3/8 1/8 1/4 1"
  expect tab.texts(css(".rows [aria-current=true] .place")) == ["1.2"]
  tab.click("Undo")
  expect saved_song(tab) == solo(2, "(d r m f) s") and tab.is_disabled("Undo")
  tab.click("Redo")
  expect saved_song(tab) == solo(2, "(d*2 r*3 m f*2) s")
}

test "each press dots the note at its new length, until the next is too short" {
  tab = open_with(solo(2, "(d r*2) s"))
  tab.click("Leader, bar 1, part 1.1: d")
  for expected in ["(d r) s", "(d*3 r) s", "(d*3 r) s"] {
    expect tab.count(css(".toast")) == 0
    tab.click("Dot")
    expect saved_song(tab) == solo(2, expected)
  }

  expect tab.has_text(css(".toast"), "The next note is too short.")
  tab.click("Undo")
  expect saved_song(tab) == solo(2, "(d r) s")
}

test "a dot says that a note has moved only if it's in another beat" {
  (steps, written, place, dotted, is_warned) = each(
    (2, "((d r) m) s", "part 1.1.2", "((d*2 r*3)*5 m*3) s", false),
    (2, "(d (r*3 m)) s", "part 1.1", "(d*3 (r m)) s", false),
    (4, "d . m f", "beat 1", "d*3 . m*2 f*2", false),
    (2, "(d r) (. m)", "part 1.2", "(d*2 r*3)*5 (. m*2)*3", false),
    (2, "d r", "beat 1", "d*3 r", true),
    (2, "d*2 r*2", "beat 1", "d*3 r", true),
    (5, "d*2 r*3", "beat 1", "d*3 r*2", true),
  )
  tab = open_with(solo(steps, written))
  tab.focus("Note of {place}")
  tab.click("Dot")
  expect saved_song(tab) == solo(steps, dotted) and tab.is_visible(warning) == is_warned
}

test "a dot that can't be made changes nothing, adds no step to undo, and says why" {
  (written, row, reason) = each(
    ("(d*2 r) s", "Note of part 1.1", "The next note is too short."),
    ("(d*2 .) s", "Note of part 1.1", "The next rest is too short."),
    ("(d*3 r*4) s", "Note of part 1.1", "would need a weight over 8"),
    ("(d -) s", "Note of part 1.1", "held on by a tie"),
    ("(d -) s", "Note of part 1.2", "Only a note can be dotted"),
    ("(. r) s", "Note of part 1.1", "Only a note can be dotted"),
    ("(d r) s", "beat 1, in 2 parts", "Only a note can be dotted"),
    ("(d r) s", "Note of beat 2", "Nothing follows this note in the bar"),
    ("(d r) s | . m", "Note of beat 2", "Nothing follows this note in the bar"),
    ("(d r) s", "Note of part 1.2", "would shift a note in the next beat"),
  )
  tab = open_with(solo(2, written))
  tab.focus(row)
  tab.click("Dot")
  expect saved_song(tab) == solo(2, written) and tab.is_disabled("Undo")
  expect tab.has_text(css(".toast"), reason)
}

test "the keys dot the row that's being typed in, as a step of its own, and the lesson follows" {
  tab = open_bar(duet(2, "d", bass: "(d r:ba) m:we"))
  tab.click("Teach this bar")
  tab.click(role(:tab, "Bass"))
  tab.type("Syllable of part 1.1", "ham-")
  tab.press("ctrl+.")
  expect tab.is_focused("Syllable of part 1.1")
  expect tab.texts(css(".lesson .voice-bass .on-count")) == ["1 ham-", "4 ba", "5 we"]
  tab.press("ctrl+z")
  expect tab.texts(css(".lesson .voice-bass .on-count")) == ["1 ham-", "2 ba", "3 we"]
}

test "the keys edit the row that's being typed in, and the focus follows it" {
  tab = open_tab("/")
  tab.press_in("Syllable of beat 2", "ctrl+]")
  expect tab.is_focused("Syllable of part 1.2")
  tab.press("ctrl+enter")
  expect tab.is_focused("Syllable of part 1.3") and notes(tab, 1, "leader") == "s l l · s"
  tab.press("ctrl+z")
  tab.press("ctrl+z")
  expect tab.is_focused("Syllable of beat 2") and notes(tab, 1, "leader") == "s l s"
}

test "help opens and closes" {
  tab = open_tab("/")
  tab.click("Help")
  expect tab.is_visible(role(:dialog))
  expect tab.has_text(role(:dialog), "Dot makes a note half as long again")
  tab.click("Close")
  expect not tab.is_visible(role(:dialog))
}

test "keys that are pressed in the title leave the outline alone" {
  tab = open_tab("/")
  tab.press_in("Title", "ctrl+down")
  expect notes(tab, 1, "leader") == "s l s" and tab.is_focused("Title")
}

test "an edit is saved in the chosen bar and voice, and nowhere else" {
  tab = open_tab("/")
  tab.click("Tenor, bar 3, part 2.2: s nye")
  tab.click("Split in 2")
  var expected = samples.wozani()
  expected.bars[2].lines[2] = read_line("d':ka- (- (s:nye s))")
  expect saved_song(tab) == expected
}

test "the keys split the row that's being typed in, and merge it again" {
  tab = open_tab("/")
  tab.press_in("Syllable of beat 2", "ctrl+/")
  expect notes(tab, 1, "leader") == "s l l s" and tab.is_focused("Syllable of part 2.1")
  tab.press("ctrl+j")
  expect notes(tab, 1, "leader") == "s l s" and tab.is_focused("Syllable of beat 2")
}

// Tab picks each row that it passes, so it can't be the way from a row to a button.
test "whatever a button under the outline does to a row, keys can do without leaving it" {
  set_time_limit(120s)
  ways: List<(Text, Text)> = major_scale.map(degree => ("{degree.name}", "{degree.name}"))
    + [
      ("Octave down", "s,"),
      ("Octave up", "s'"),
      ("Rest", ""),
      ("Tie", "-"),
      ("Split in 2", "ctrl+/"),
      ("Split in 3", "ctrl+/ ctrl+enter"),
      ("Split in 4", "ctrl+/ ctrl+enter ctrl+enter"),
      ("Split in 5", "ctrl+/ ctrl+enter ctrl+enter ctrl+enter"),
      ("Merge", "ctrl+j"),
    ]
    + Tool.all.map(tool => ("{tool.label}", tool.keys.replace("mod", "ctrl")))
  song = solo(2, "((d s:la m) f) l")
  tab = open_with(song)
  expect tab.count(css(".tools button")) == ways.size
  for (button, keys) in ways {
    tab.focus("Note of part 1.1.2")
    tab.click(role(:button, button))
    clicked = saved_song(tab)
    while not tab.is_disabled("Undo") { tab.click("Undo") }

    tab.focus("Note of part 1.1.2")
    if keys.starts_with("ctrl") {
      for chord in keys.split(' ') { tab.press(chord) }
    } else {
      tab.type("Note of part 1.1.2", keys)
      tab.press("enter")
    }

    expect (button, saved_song(tab) == clicked) == (button, true)
    while not tab.is_disabled("Undo") { tab.click("Undo") }
  }
}
