import test_tabs { css, open_tab, role }
import ./helpers { choose, lengths, notes, open_with, saved_song, solo, words }
import ./keyboard

with test_tabs

test "a note that's picked on the chart opens in the outline" {
  tab = open_tab("/")
  expect lengths(tab) == "2/3 2/3 2/3"
  tab.click("Bass, bar 2, part 2.1: d za")
  expect tab.texts(css(".rows .place")) == ["1", "2", "2.1", "2.2"]
  expect tab.texts(css(".rows [aria-current=true] .place")) == ["2.1"]
  expect lengths(tab) == "1 1 2/3 1/3"
  expect tab.value("Syllable of part 2.1") == "za" and tab.value("Weight of part 2.1") == "2"
}

test "notes, ties and rests are typed into the outline" {
  tab = open_tab("/")
  tab.type("Note of beat 1", "fe,")
  tab.type("Note of beat 2", "-")
  tab.type("Note of beat 3", "")
  tab.press("up")
  expect notes(tab, 1, "leader") == "fe, – ·" and words(tab, 1, "leader") == "Wo-"
}

test "clearing a note to retype it keeps its syllable" {
  tab = open_tab("/")
  tab.type("Note of beat 2", "")
  tab.type("Note of beat 2", "t")
  expect notes(tab, 1, "leader") == "s t s" and words(tab, 1, "leader") == "Wo- za- ni"
}

test "a mistyped note is explained, and changes nothing" {
  tab = open_tab("/")
  tab.type("Note of beat 1", "x")
  expect tab.is_visible(css(".hint"))
  tab.press("enter")
  expect not tab.is_visible(css(".hint"))
  expect tab.value("Note of beat 1") == "s" and notes(tab, 1, "leader") == "s l s"
}

test "an emptied note becomes a rest in its own voice, when another is picked" {
  tab = open_tab("/")
  tab.type("Note of beat 1", "")
  tab.click(role(:tab, "Bass"))
  expect notes(tab, 1, "leader") == "· l s" and notes(tab, 1, "bass") == "d s,"
}

test "a syllable turns a rest into a note, which joins the entry" {
  tab = open_tab("/")
  tab.click(role(:tab, "Alto"))
  tab.type("Syllable of beat 1", "ha")
  expect notes(tab, 1, "alto") == "d ·"
  expect tab.attribute(css("#bar-1 .entry"), "aria-label") == "Together: Leader, Alto, Bass"
}

test "a weight shares out its own beat, and no other" {
  tab = open_tab("/")
  tab.click("Leader, bar 3, part 1.1: l ka-")
  tab.type("Weight of part 1.2", "×3")
  expect lengths(tab) == "1 1/5 3/5 1/5 1 2/3 1/3"
  expect tab.texts(css("#bar-3 .pulses")) == ["60 pulses"]
  expect tab.texts(css("#bar-3 .count .shared")) == ["1", "6", "1", "4"]
  expect tab.count(css("#bar-3 .count span")) == 10 + 6
}

test "Enter goes to the next syllable, and the arrows visit every row" {
  tab = open_tab("/")
  tab.click("Leader, bar 3, part 1.1: l ka-")
  tab.press_in("Syllable of part 1.3", "enter")
  expect tab.is_focused("Syllable of part 2.1")
  tab.press("up")
  expect tab.is_focused("beat 2, in 2 parts")
  tab.press("up")
  expect tab.is_focused("Syllable of part 1.3")
}

test "Enter makes an emptied note a rest, even in the last row" {
  tab = open_tab("/")
  tab.type("Note of beat 3", "")
  tab.press("enter")
  expect notes(tab, 1, "leader") == "s l ·"
}

test "Ctrl+Z in an emptied note puts it back, and undoes nothing else" {
  tab = open_tab("/")
  choose(tab, "Copy Leader to Tenor")
  tab.type("Note of beat 1", "")
  tab.press("ctrl+z")
  tab.press("enter")
  expect words(tab, 1, "leader") == "Wo- za- ni" and words(tab, 1, "tenor") == "Wo- za- ni"
}

test "the row that she picks stays picked, as an emptied note becomes a rest" {
  tab = open_tab("/")
  tab.type("Note of beat 1", "")
  tab.click(css("#row-2 .length"))
  tab.click("m")
  expect notes(tab, 1, "leader") == "· l m"
}

test "the keypad keeps an emptied note's syllable and octave, as one step to undo" {
  tab = open_with(solo(2, "d':Wo- r"))
  tab.type("Note of beat 1", "")
  tab.click("s")
  expect notes(tab, 1, "leader") == "s' r" and words(tab, 1, "leader") == "Wo-"
  tab.click("Undo")
  expect saved_song(tab) == solo(2, "d':Wo- r")
  tab.type("Note of beat 1", "")
  tab.click("Title")
  expect saved_song(tab) == solo(2, ". r")
}

// The first beat as it is now, and after each press of Undo.
fn undo_all(tab: test_tabs.BrowserTab) -> List<Text> {
  var seen = List<Text>()
  loop {
    seen.push("{tab.value("Note of beat 1")} {tab.value("Syllable of beat 1")}")
    if tab.is_disabled("Undo") { return seen }
    tab.click("Undo")
  }
}

type Erasing = not_at_all | at_once | by_letter

test "however a note was emptied, a note key does just what it would have done" {
  set_time_limit(120s)
  (button, is_touch) = (role(:button, each("s", "d", "Octave up")), each(false, true))
  tab = open_with(solo(2, "d':Wo- r"))
  for retyped in [false, true] {
    var outcomes = List<List<Text>>()
    for erasing in Erasing.all {
      tab.focus("Note of beat 1")
      if retyped { tab.type("Note of beat 1", "fe,") }
      if erasing == :at_once { tab.type("Note of beat 1", "") }
      if erasing == :by_letter {
        tab.press("end")
        while tab.value("Note of beat 1") != "" { tab.press("backspace") }
      }

      if is_touch { tab.tap(button) } else { tab.click(button) }
      tab.click("Title")
      outcomes.push(undo_all(tab))
      expect (erasing, outcomes.last()) == (erasing, outcomes.first())
    }
  }
}

// A bar has been repeated and a line copied, so Undo and Redo each lead to a line that's the same.
fn among_equal_lines(browser: Str) -> test_tabs.BrowserTab {
  tab = open_tab("/", browser: browser)
  for choice in ["Repeat this bar", "Copy Leader to Tenor"] { choose(tab, choice) }

  tab.click("Undo")
  tab
}

test "a shortcut acts on an emptied note as if it hadn't been emptied" {
  set_time_limit(120s)
  keys = keyboard.commands[each(0..keyboard.commands.size)].keys.replace("mod", "ctrl")
  (tab, untouched) = (among_equal_lines("one"), among_equal_lines("other"))
  at_first = saved_song(tab) else panic("it's been changed, so it's saved")
  tab.type("Note of beat 2", "")
  tab.press(keys)
  tab.click("Title")

  // Ctrl+Z only takes back the emptying.
  untouched.press_in("Note of beat 2", keys)
  expect saved_song(tab) == if keys == "ctrl+z" { some(at_first) } else { saved_song(untouched) }
}

test "emptying a note makes no difference to what a click then picks" {
  target = each(
    css("#row-2 .length"),
    css("#row-2 .place"),
    css("#syllable-2"),
    role(:tab, "Bass"),
    role(:button, "Alto, bar 3, part 2.1: r ka-"),
  )
  (tab, untouched) = (open_tab("/"), open_tab("/", browser: "other"))
  tab.type("Note of beat 1", "")
  tab.click(target)
  untouched.click(target)
  expect notes(tab, 1, "leader") == "· l s"
  expect tab.attribute(css(".selected"), "aria-label")
    == untouched.attribute(css(".selected"), "aria-label")
}
