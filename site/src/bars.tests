import test_tabs { css, open_tab }
import ./helpers { choose, lengths, notes, open_with, saved_song, words }
import ./music/samples
import ./music/song { Song }

with test_tabs

test "a new bar is silent, and has a beat on each step until it's written in" {
  tab = open_tab("/")
  tab.click("New bar")
  expect tab.texts(css("h2")) == ["Bar 2 of 5"] and words(tab, 3, "leader") == "si- cu- le"
  tab.type("Length of the bar", "3 steps")
  expect notes(tab, 2, "bass") == "· · ·"
  tab.click("s")
  tab.type("Length of the bar", "4 steps")
  expect lengths(tab) == "4/3 4/3 4/3"
}

test "a bar is repeated, and a line is copied to another voice" {
  tab = open_tab("/")
  choose(tab, "Repeat it at the end")
  choose(tab, "Copy Leader to Tenor")
  expect words(tab, 5, "tenor") == "Wo- za- ni" and words(tab, 1, "tenor") == ""
  expect tab.count(css("#bar-5 .entry")) == 3 and tab.is_disabled("Next bar")
}

test "every bar but one can be deleted, and Undo brings them back" {
  tab = open_tab("/")
  tab.click("Next bar")
  for _ in 0..3 { choose(tab, "Delete this bar") }

  expect tab.texts(css("h2")) == ["Bar 1 of 1"]
  tab.click("More for this bar")
  expect tab.is_disabled("Delete this bar")
  tab.press("escape")
  tab.click("Undo")
  expect words(tab, 2, "leader") == "son- ke"
}

test "the title and the key can be changed and undone" {
  tab = open_tab("/")
  tab.type("Title", "Siyahamba")
  tab.type("Doh is", "B♭")
  expect tab.value("Doh is") == "b_flat"
  tab.click("Undo")
  expect tab.value("Doh is") == "f" and tab.value("Title") == "Siyahamba"
}

test "bars are added and deleted just where the menu says" {
  tab = open_tab("/")
  bars = samples.wozani().bars
  for choice in ["Repeat this bar", "New bar before it", "Delete this bar"] {
    tab.click("Next bar")
    choose(tab, choice)
  }

  expect saved_song(tab)?.bars == [bars[0], bars[1], bars[1], Bar.silent(2), bars[3]]
}

test "a song can grow to 100 bars, and no further" {
  set_time_limit(120s)
  tab = open_with(Song { bars: List.filled(99, Bar.silent(1)) })
  tab.click("New bar")
  expect tab.texts(css("h2")) == ["Bar 2 of 100"] and tab.is_disabled("New bar")
  tab.click("More for this bar")
  for choice in ["Repeat this bar", "Repeat it at the end", "New bar before it"] {
    expect tab.is_disabled(choice)
  }
}
