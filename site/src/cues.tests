import test_tabs { BrowserTab, css, open_tab }
import ./helpers { open_with, solo }

with test_tabs

fn cue_rows(tab: BrowserTab) -> List<Text> {
  tab.click("Cues")
  tab.texts(css(".cues td")).chunks(7).list().map(cells => cells.join("|"))
}

test "the cues list the syllables that fall together, and the breaths, in order" {
  expect cue_rows(open_tab("/")) == [
    "1|1 of 6|Enter together|Wo- (s)|||Wo- (d)",
    "2|1 of 6|Enter together|si- (m)|||wo- (d)",
    "2|4 of 6|Enter together||ma (s,)|ma (m)|za (d)",
    "2|6 of 6|Breathe for 1/3 step||||",
    "3|1 of 12|All four enter|ka- (l)|ka- (f)|ka- (d')|ka- (f)",
    "3|4 of 12|Enter together||nye (f)||nye (f)",
    "3|7 of 12|Enter together|nye (t)|ka- (r)||ka- (s)",
    "3|10 of 12|Enter together||nye (r)|nye (s)|nye (s,)",
    "4|1 of 12|All four enter|son- (s)|son- (m)|son- (d')|son- (d)",
    "4|7 of 12|Enter together||ke (d)|ke (s)|ke (d)",
    "4|10 of 12|Breathe for 1/2 step||||",
  ]
}

test "a silence is a breath at a fifth of a second, and is marked nowhere once it's shorter" {
  tab = open_with(solo(2, "(d*3 .) r"))
  for (tempo, marks) in [("75", 1), ("76", 0), ("75", 1)] {
    tab.type("Tempo", tempo)
    expect cue_rows(tab) == List.filled(marks, "1|4 of 8|Breathe for 1/4 step||||")
    tab.click("Teach this bar")
    expect tab.count(css(".wheel .air")) == marks and tab.count(css(".breathe .on-count")) == marks
    tab.click("Rehearsal chart")
    expect tab.count(css(".breath")) == marks and tab.texts(css(".pulses")) == ["8 pulses"]
  }
}

test "a breath across bar lines has one cue, and is marked in each bar that it reaches" {
  (leader, cue) = each(
    ("d (r*7 .) | (. m*7) f", "1|16 of 16|Breathe for 1/4 step||||"),
    ("d . | . . | . m", "1|2 of 2|Breathe for 4 steps||||"),
  )
  song = solo(2, leader)
  tab = open_with(song)
  for bar in 1..=song.bars.size { expect tab.count(css("#bar-{bar} .breath")) == 1 }
  expect cue_rows(tab) == [cue]
  tab.click("Teach this bar")
  for bar in 1..=song.bars.size {
    if bar > 1 { tab.click("Next bar") }
    expect tab.count(css(".wheel .air")) == 1
  }
}

test "a short silence that ends at the bar line isn't a breath" {
  tab = open_with(solo(2, "d (r*7 .) | m f"))
  expect tab.count(css(".breath")) == 0 and cue_rows(tab).is_empty()
}
