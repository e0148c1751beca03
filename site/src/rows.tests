import test_tabs { css, open_tab, role }
import ./helpers { lengths, notes, words }

with test_tabs

test "a note that's picked on the chart opens in the outline" {
  tab = open_tab("/")
  expect lengths(tab) == "2/3 2/3 2/3"
  tab.click("Bass, bar 2, part 2.1: d za")
  expect tab.texts(css(".rows .place")) == ["1", "2", "2.1", "2.2"]
  expect tab.texts(css(".rows [aria-current=true] .place")) == ["2.1"]
  expect lengths(tab) == "1 1 2/3 1/3"
  expect tab.value("Syllable of part 2.1") == "za" and tab.value("Weight of part 2.1") == "2"
}

test "notes, ties and rests are typed into the outline" {
  tab = open_tab("/")
  tab.type("Note of beat 1", "fe,")
  tab.type("Note of beat 2", "-")
  tab.type("Note of beat 3", "")
  tab.press("up")
  expect notes(tab, 1, "leader") == "fe, – ·" and words(tab, 1, "leader") == "Wo-"
}

test "a syllable turns a rest into a note, which joins the entry" {
  tab = open_tab("/")
  tab.click(role(:tab, "Alto"))
  tab.type("Syllable of beat 1", "ha")
  expect notes(tab, 1, "alto") == "d ·"
  expect tab.attribute(css("#bar-1 .entry"), "aria-label") == "Together: Leader, Alto, Bass"
}

test "a weight shares out its own beat, and no other" {
  tab = open_tab("/")
  tab.click("Leader, bar 3, part 1.1: l ka-")
  tab.type("Weight of part 1.2", "×3")
  expect lengths(tab) == "1 1/5 3/5 1/5 1 2/3 1/3"
  expect tab.texts(css("#bar-3 .pulses")) == ["60 pulses"]
  expect tab.texts(css("#bar-3 .count .shared")) == ["1", "6", "1", "4"]
  expect tab.count(css("#bar-3 .count span")) == 10 + 6
}

test "Enter goes to the next syllable, and the arrows visit every row" {
  tab = open_tab("/")
  tab.click("Leader, bar 3, part 1.1: l ka-")
  tab.press_in("Syllable of part 1.3", "enter")
  expect tab.is_focused("Syllable of part 2.1")
  tab.press("up")
  expect tab.is_focused("beat 2, in 2 parts")
  tab.press("up")
  expect tab.is_focused("Syllable of part 1.3")
}
