import test_tabs { BrowserTab, css, open_tab, wait }
import ./helpers { open_bar, open_with }
import ./music/cases { duet, fine_bar, ordinary_bar, quickening_bar, solo, wide_triplet_bar }
import ./music/drawn { draw_song }
import ./music/part { sound_count }
import ./music/score { score_of }
import ./music/shorthand { read_bar }
import ./music/song { Bar, Song }

with test_tabs

const names_width = 60.0

test "the chart has each voice's notes and syllables, and each bar's count" {
  tab = open_tab("/")
  expect tab.texts(css("#bar-1 .voice-leader .cell b")) == ["s", "l", "s"]
  expect tab.texts(css("#bar-1 .voice-bass .syllable")) == ["Wo-", "za"]
  expect tab.texts(css("#bar-3 .voice-leader .bracket")) == ["3", "2+1"]
  expect tab.texts(css(".pulses")) == ["6 pulses", "6 pulses", "12 pulses", "12 pulses"]
  expect tab.texts(css("#bar-1 .count span")) == ["1", "2", "3", "4", "5", "6"]
  expect tab.texts(css(".common-pulse b")) == ["1/6 step"]
}

test "shared entries are marked on just the voices that enter" {
  tab = open_tab("/")
  expect tab.attribute(css("#bar-1 .entry"), "aria-label") == "Together: Leader, Bass"
  expect tab.count(css("#bar-1 .dot:first-child, #bar-1 .dot:last-child")) == 2
  expect tab.count(css("#bar-1 .dot")) == 2
  expect tab.texts(css("#bar-3 .count .shared")) == ["1", "4", "1", "4"]
  expect tab.count(css("#bar-3 .dot")) == 4 + 2 + 3 + 3
  expect tab.count(css("#bar-3 .everyone")) == 1
}

test "notes, entries and breaths are drawn where they fall in the bar" {
  tab = open_tab("/")
  staff = tab.bounding_box(css("#bar-2 .staff"))
  for (selector, from, length) in [
    (".voice-leader [aria-label*='cu-']", 2.0, 2.0),
    (".voice-alto .tone", 3.0, 2.0),
    ("[aria-label='Together: Alto, Tenor, Bass']", 3.0, 0.0),
    (".voice-leader .bracket", 4.0, 2.0),
    (".breath", 5.0, 1.0),
  ] {
    box = tab.bounding_box(css("#bar-2 {selector}"))
    expect (box.x - staff.x - staff.width * from / 6.0).abs() < 0.5
    expect (box.width - staff.width * length / 6.0).abs() < 0.5
  }

  expect tab.attribute(css("#bar-2 .breath"), "aria-label") == "Breath for 1/3 step"
}

test "every bar's steps are numbered, and each figure has its own count and cross-rhythm" {
  tab = open_bar(ordinary_bar())
  expect tab.texts(css(".pulses, .common-pulse b")) == ["48 pulses", "1/12 step"]
  expect tab.texts(css(".step")) == ["1", "2", "3", "4"]
  expect tab.texts(css(".count span")).join(" ") == "1 2 3 4 5 6 1 2 3 4 1 2 3 4 1 2"
  expect tab.count(css(".rule")) == 16 and tab.count(css(".cut")) == 3
  expect tab.texts(css("[aria-label='Step 1'] p")) == ["3 against 2"]
  expect tab.count(css(".figure p")) == 1
}

test "a bar of one figure has its steps and its cross-rhythm, and no cut" {
  tab = open_bar(duet(3, "s s s s", bass: "d d d"))
  expect tab.texts(css(".step")) == ["1", "2", "3"] and tab.count(css(".count span")) == 12
  expect tab.texts(css(".figure p")) == ["4 against 3"] and tab.count(css(".cut")) == 0
}

test "steps, cuts and pulses are drawn where they fall, on the screen and on paper" {
  tab = open_bar(wide_triplet_bar())
  tab.resize(720, 1000)
  tab.set_printing(each(false, true))
  staff = tab.bounding_box(css(".staff"))
  pulses: List<Int> = [0, 4, 8, 12, 16, 20, 24, 27, 30, 33, 36]
  marks: List<(Str, F64, List<Int>)> = [
    (".step", 0.0, [0, 12, 24, 36]),
    (".figure", 0.0, [0, 24, 36]),
    (".cut", 0.0, [24, 36]),
    (".rule", 0.0, pulses),
    (".count span", 0.5, pulses),
  ]
  for (selector, anchor, places) in marks {
    boxes = tab.bounding_boxes(css(selector))
    expect boxes.size == places.size
    for i, box in boxes {
      expect (box.x + box.width * anchor - staff.x - staff.width * F64(places[i]) / 48.0).abs()
        < 0.5
    }
  }

  expect tab.texts(css("[aria-label='Steps 1–2'] p")) == ["3 against 2"]
}

test "past 36 pulses in a figure, only its shared entries are ruled and numbered" {
  nine = "(d d d d d d d d d)"
  tab = open_bar(duet(2, "{nine} {nine}", bass: "(d d d d) (d*3 d*2)"))
  expect tab.texts(css(".count span")) == List.filled_by(36, i => "{i + 1}") + ["1"]
  expect tab.count(css(".rule")) == 37
  expect tab.texts(css(".figure-pulses")) == ["45 pulses"]

  fine = open_bar(fine_bar())
  expect fine.texts(css(".pulses, .figure-pulses"))
    == ["too fine to count", "729 pulses", "2,197 pulses"]
  expect fine.texts(css(".count span")) == ["1", "1"]
}

test "no two pulses' numbers collide, however many figures share a bar" {
  (steps, leader, bass) = each((4, "(d d d d d) ", "(d d d d) "), (12, "(d*2 d*7) ", "(d d*3) "))
  tab = open_bar(duet(steps, leader.repeat(steps), bass: bass.repeat(steps)))
  tab.resize(720, 1000)
  for is_printing in [false, true] {
    tab.set_printing(is_printing)
    boxes = tab.bounding_boxes(css(".count span"))
    expect boxes.size == if steps == 4 { 80 } else { 432 }
    for i, box in boxes {
      expect boxes[..i].all(other => other.y != box.y or other.x + other.width < box.x)
    }
  }
}

fn has_scroll_hint(tab: BrowserTab, bar: Int) -> Bool {
  hint = css("#bar-{bar} .scroll-hint")
  tab.is_visible(hint) and tab.bounding_box(hint).width > 0.0
}

test "nine quick notes can all be read at 1400 by 900, without scrolling" {
  tab = open_bar(quickening_bar())
  tab.resize(1400, 900)
  expect tab.count(css(".voice-leader .syllable")) == 9
  expect not tab.overflows_horizontally(css(".chart, .cell")) and not has_scroll_hint(tab, 1)
}

test "a bar says that it scrolls just when it doesn't fit, and never on paper" {
  tab = open_with(Song { bars: [quickening_bar(), duet(2, "d r")] })
  for width in [360, 700, 890, 900, 1200, 1360, 1400] {
    tab.resize(width, 900)
    is_too_wide = tab.bounding_box(css("#bar-1 .staff")).width + names_width
      > tab.bounding_box(css(".chart")).width
    expect is_too_wide == (width < 1400)
    expect has_scroll_hint(tab, 1) == is_too_wide and not has_scroll_hint(tab, 2)
  }

  tab.resize(720, 1000)
  tab.set_printing(true)
  expect not has_scroll_hint(tab, 1)
}

test "on a phone the voices are named once, in full, wherever the chart has scrolled to" {
  tab = open_tab("/")
  tab.resize(each(360, 390), 800)
  for bar in 1..=4 {
    if bar > 1 { tab.click("Next bar") }
    expect tab.texts(css(".names span")) == ["Count", "Leader", "Alto", "Tenor", "Bass"]
    name = tab.bounding_box(css(".margin .voice-bass"))
    lane = tab.bounding_box(css("#bar-{bar} .lane.voice-bass"))
    expect name.x == tab.bounding_box(css(".chart")).x and name.x + name.width < lane.x
    expect (name.y + name.height / 2.0 - lane.y - lane.height / 2.0).abs() < 1.0
  }
}

const first_note = css("#bar-1 [aria-label*='Leader, bar 1, beat 1:']")
const last_note = css("#bar-1 [aria-label$='d we']")

// It's between the voices' names and the chart's right edge.
fn is_in_view(tab: BrowserTab, target: Str) -> Bool {
  (chart, box) = (tab.bounding_box(css(".chart")), tab.bounding_box(target))
  chart.x + names_width - 1.0 <= box.x and box.x + box.width <= chart.x + chart.width
}

// Bar 1 is on the screen, and its "si" is right above its "oh".
fn is_bar_1_in_place(tab: BrowserTab) -> Bool {
  bar = tab.bounding_box(css("#bar-1"))
  (si, oh) = (css("#bar-1 [aria-label$='l si']"), css("#bar-1 [aria-label$='d oh']"))
  0.0 <= bar.y and bar.y + bar.height <= 720.0 and tab.bounding_box(si).x == tab.bounding_box(oh).x
}

fn open_wide_bars() -> BrowserTab {
  tab = open_with(Song { tempo: 60, bars: List.filled(24, quickening_bar()) })
  tab.resize(1280, 720)
  tab
}

test "a plain mouse reaches both ends of a wide bar, which stays on the screen" {
  tab = open_wide_bars()
  expect not is_in_view(tab, last_note)
  tab.click("Scroll bar 1 right")
  expect is_in_view(tab, last_note) and not is_in_view(tab, first_note) and is_bar_1_in_place(tab)
  tab.click("Scroll bar 1 left")
  expect is_in_view(tab, first_note) and is_bar_1_in_place(tab)
}

test "a note that's picked in the outline comes into view, and its field keeps the focus" {
  tab = open_wide_bars()
  for (field, note) in [("Note of part 4.5", last_note), ("Note of beat 1", first_note)] {
    expect not is_in_view(tab, note)
    tab.click(field)
    expect is_in_view(tab, note) and tab.is_focused(field) and is_bar_1_in_place(tab)
  }
}

// Opens a song at its second bar, which is between two that fit.
fn open_around(wide: Bar, width: Int) -> BrowserTab {
  tab = open_with(Song { bars: [duet(2, "d r"), wide, duet(2, "m f")] })
  tab.resize(width, 720)
  tab.click("Next bar")
  tab
}

// The drawn bars whose leader has the most notes, and one with a note that's wider than the chart.
fn wide_bars() -> List<Bar> {
  bars = List.filled_by(12, seed => draw_song(u64(seed))).flat_map(song => song.bars)
  bars.sorted_by(bar => -sound_count(bar.line(:leader).beats))[..2]
    + [duet(4, "d:oh*8 (r:Siyahamba m:ekukhanyeni)", bass: "d*8 s,")]
}

// The steps, the counts and the four voices all begin and end at the same place.
fn is_lined_up(tab: BrowserTab) -> Bool {
  rows = tab.bounding_boxes(css("#bar-2 :is(.figures, .count, .staff, .lane)"))
  rows.size == 7 and rows.all(row => row.x == rows[0].x and row.width == rows[0].width)
}

test "at any width, the buttons show all of a wide bar in turn, and keep it lined up" {
  set_time_limit(120s)
  tab = open_around(wide_bars()[each(0, 2)], each(360, 768, 896, 1280))
  chart = tab.bounding_box(css(".chart"))
  (left, right) = (chart.x + names_width, chart.x + chart.width)
  for way in ["right", "left"] {
    tab.hover("Scroll bar 2 {way}")
    var staff = tab.bounding_box(css("#bar-2 .staff"))
    loop {
      tab.click("Scroll bar 2 {way}")
      moved = tab.bounding_box(css("#bar-2 .staff"))
      expect is_lined_up(tab) and moved.y == staff.y and (moved.x - staff.x).abs() < right - left
      if moved.x == staff.x { break }
      staff = moved
    }

    gap = if way == "right" { right - staff.x - staff.width } else { staff.x - left }
    expect -1.0 < gap < 4.0
  }
}

// All of what's picked shows, or else its start does, where its words are.
fn shows_pick(tab: BrowserTab) -> Bool {
  (chart, cells) = (tab.bounding_box(css(".chart")), tab.bounding_boxes(css(".cell.selected")))
  (left, right) = (chart.x + names_width, chart.x + chart.width)
  (from, to) = (cells[0].x, cells[cells.size - 1].x + cells[cells.size - 1].width)
  from > left - 1.0 and (to <= right or from < left + 1.0)
}

test "any row that's picked comes into view, even a second time, and only sideways" {
  set_time_limit(120s)
  tab = open_around(wide_bars()[each(0..3)], each(360, 896))
  rows = tab.count(css(".rows li"))
  for row in [rows - 1, rows - 1, 0, 0, rows / 2, 1, rows - 2] {
    for _ in 0..2 {
      tab.click("Scroll bar 2 {if row < rows / 2 { "right" } else { "left" }}")
    }

    field = css("#note-{row}, #group-{row}")
    tab.hover(field)
    top = tab.bounding_box(css(".chart")).y
    tab.click(field)
    expect shows_pick(tab) and tab.is_focused(field) and is_lined_up(tab)
    expect tab.bounding_box(css(".chart")).y == top
  }
}

test "the picked note stays in view as edits move it, and when the chart is opened again" {
  tab = open_bar(quickening_bar())
  tab.resize(each(360, 1280), 720)
  tab.type("Syllable of part 4.5", "Ngiyakuthanda")
  expect shows_pick(tab)
  for label in ["Split in 2", "Undo", "Undo", "Redo"] {
    tab.click(label)
    expect shows_pick(tab)
  }

  tab.click("Cues")
  tab.click("Rehearsal chart")
  expect shows_pick(tab)
}

test "a refused note is brought back into view" {
  tab = open_wide_bars()
  tab.type("Note of part 4.5", "x")
  tab.scroll_by(css("#pane-1"), -2000.0, 0.0)
  expect not is_in_view(tab, last_note)
  tab.press("enter")
  expect is_in_view(tab, last_note)
}

test "the buttons are next to the notes, however much is written out above them" {
  line = "({"d:Siyahamba ".repeat(8)}) ".repeat(12)
  tab = open_bar(read_bar(12, [line, line, line, line]))
  tab.resize(896, 720)
  expect tab.bounding_box(css("#bar-1")).height > 720.0
  staff = tab.bounding_box(css(".staff"))
  expect staff.y + staff.height - tab.bounding_box("Scroll bar 1 right").y < 360.0
}

test "a note can be picked at its very end, next to the following bar" {
  tab = open_tab("/")
  note = "Leader, bar 1, beat 3: s ni"
  tab.point_at(note, tab.bounding_box(note).width - 4.0, 20.0)
  tab.click(note)
  expect tab.name_of(css(".cell.selected")) == note
}

test "on a phone the chart opens at the sounding bar, and not at the picked note" {
  tab = open_with(solo(2, "d | r | m"))
  tab.resize(360, 740)
  tab.set_frame_rate(4)
  tab.click("Cues")
  tab.click("Play")
  wait(4s)
  tab.click("Rehearsal chart")
  expect tab.is_visible(css("#bar-3 .playhead")) and is_in_view(tab, css("#bar-3"))
}

test "a bar that has been scrolled is whole on paper" {
  tab = open_wide_bars()
  tab.click("Note of part 4.5")
  tab.resize(720, 1000)
  tab.set_printing(true)
  expect is_in_view(tab, first_note) and is_in_view(tab, last_note)
  expect not tab.overflows_horizontally(css("html"))
}

// Each bar has a note over and over, from roomy to crowded.
fn crowded_song() -> Song {
  var bars = List<Bar>()
  for beats in [2, 3, 4, 5, 9, 12] {
    lines = ["ma,", "fe'':i", "d:mmm", "s:WOZA-", "l,:jili-"].map(
      note => "({note} {note} {note} {note}) "
    )
    for line in lines { bars.push(duet(4, line.repeat(beats))) }
  }

  Song { bars }
}

test "every note and syllable can be read in full, on the screen and on paper" {
  set_time_limit(120s)
  song = each(crowded_song(), draw_song(1), draw_song(2), draw_song(3))
  tab = open_with(song)
  tab.resize(720, 1000)
  for is_printing in [false, true] {
    tab.set_printing(is_printing)
    for bar in score_of(song.bars) {
      for lane in bar.lanes.filter(it => not it.onsets().is_empty()) {
        place = "#bar-{bar.index + 1} .voice-{lane.voice.name}"
        if not tab.overflows_horizontally(css("{place} .cell:has(.syllable)")) { continue }
        sounds = lane.cells.map(cell => sound_label(cell.sound)).join(" / ")
        expect tab.texts(css("{place}.written-out")) == ["{lane.voice.label}: {sounds}"]
      }
    }
  }
}

test "a breath can be seen in a bar that it only just reaches, on the chart and on the wheel" {
  tab = open_with(solo(2, "d*8 (d*8 (d*8 (d*8 .))) | . | (((. d*8) d*8) d*8) d*8"))
  for bar in [1, 3] {
    (staff, mark) =
      (tab.bounding_box(css("#bar-{bar} .staff")), tab.bounding_box(css("#bar-{bar} .breath")))
    expect mark.width >= 4.0
    expect staff.x - 0.5 < mark.x and mark.x + mark.width < staff.x + staff.width + 0.5
  }

  tab.click("Teach this bar")
  expect tab.attribute(css(".wheel .air circle"), "stroke-dasharray") == "1 100"
  expect tab.attribute(css(".wheel .air circle"), "transform") == "rotate(266.4)"
}
