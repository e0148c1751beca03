import test_tabs { css, open_tab }
import ./helpers { open_with, solo }
import ./music/drawn { draw_song }
import ./music/score { score_of }
import ./music/shorthand { read_bar }
import ./music/song { Bar, Song }

with test_tabs

test "the chart has each voice's notes and syllables, and each bar's count" {
  tab = open_tab("/")
  expect tab.texts(css("#bar-1 .voice-leader .cell b")) == ["s", "l", "s"]
  expect tab.texts(css("#bar-1 .voice-bass .syllable")) == ["Wo-", "za"]
  expect tab.texts(css("#bar-3 .voice-leader .bracket")) == ["3", "2+1"]
  expect tab.texts(css(".pulses")) == ["6 pulses", "6 pulses", "12 pulses", "12 pulses"]
  expect tab.texts(css("#bar-1 .count span")) == ["1", "2", "3", "4", "5", "6"]
  expect tab.texts(css(".common-pulse b")) == ["1/6 step"]
}

test "shared entries are marked on just the voices that enter" {
  tab = open_tab("/")
  expect tab.attribute(css("#bar-1 .entry"), "aria-label") == "Together: Leader, Bass"
  expect tab.count(css("#bar-1 .dot:first-child, #bar-1 .dot:last-child")) == 2
  expect tab.count(css("#bar-1 .dot")) == 2
  expect tab.texts(css("#bar-3 .count .shared")) == ["1", "4", "7", "10"]
  expect tab.count(css("#bar-3 .dot")) == 4 + 2 + 3 + 3
  expect tab.count(css("#bar-3 .everyone")) == 1
}

test "notes, entries and breaths are drawn where they fall in the bar" {
  tab = open_tab("/")
  staff = tab.bounding_box(css("#bar-2 .staff"))
  for (selector, from, length) in [
    (".voice-leader [aria-label*='cu-']", 2.0, 2.0),
    (".voice-alto .tone", 3.0, 2.0),
    ("[aria-label='Together: Alto, Tenor, Bass']", 3.0, 0.0),
    (".voice-leader .bracket", 4.0, 2.0),
    (".breath", 5.0, 1.0),
  ] {
    box = tab.bounding_box(css("#bar-2 {selector}"))
    expect (box.x - staff.x - staff.width * from / 6.0).abs() < 0.5
    expect (box.width - staff.width * length / 6.0).abs() < 0.5
  }

  expect tab.attribute(css("#bar-2 .breath"), "aria-label") == "Breath for 1/3 step"
}

// Each bar has a note over and over, from roomy to crowded.
fn crowded_song() -> Song {
  var bars = List<Bar>()
  for beats in [2, 3, 4, 5, 9, 12] {
    lines = ["ma,", "fe'':i", "d:mmm", "s:WOZA-"].map(note => "({note} {note} {note} {note}) ")
    for line in lines { bars.push(read_bar(4, [line.repeat(beats), ".", ".", "."])) }
  }

  Song { bars }
}

test "every note and syllable can be read in full, on the screen and on paper" {
  set_time_limit(120s)
  song = each(crowded_song(), draw_song(1), draw_song(2), draw_song(3))
  tab = open_with(song)
  tab.resize(720, 1000)
  for is_printing in [false, true] {
    tab.set_printing(is_printing)
    for bar in score_of(song.bars) {
      for lane in bar.lanes.filter(it => not it.onsets().is_empty()) {
        place = "#bar-{bar.index + 1} .voice-{lane.voice.name}"
        if not tab.overflows_horizontally(css("{place} .cell:has(.syllable)")) { continue }
        sounds = lane.cells.map(cell => sound_label(cell.sound)).join(" / ")
        expect tab.texts(css("{place}.written-out")) == ["{lane.voice.label}: {sounds}"]
      }
    }
  }
}

test "a breath can be seen in a bar that it only just reaches, on the chart and on the wheel" {
  tab = open_with(solo(2, "d*8 (d*8 (d*8 (d*8 .))) | . | (((. d*8) d*8) d*8) d*8"))
  for bar in [1, 3] {
    (staff, mark) =
      (tab.bounding_box(css("#bar-{bar} .staff")), tab.bounding_box(css("#bar-{bar} .breath")))
    expect mark.width >= 4.0
    expect staff.x - 0.5 < mark.x and mark.x + mark.width < staff.x + staff.width + 0.5
  }

  tab.click("Teach this bar")
  expect tab.attribute(css(".wheel .air circle"), "stroke-dasharray") == "1 100"
  expect tab.attribute(css(".wheel .air circle"), "transform") == "rotate(266.4)"
}
