import test_tabs { BrowserTab, css, open_tab }
import ./helpers { open_bar, open_with }
import ./music/breaths { breaths_in }
import ./music/cases {
  duet, fine_bar, hamba_bar, ordinary_bar, quickening_bar, solo, wide_triplet_bar,
}
import ./music/drawn { draw_solo, draw_song }
import ./music/part { max_syllable_size }
import ./music/score { score_of }
import ./music/shorthand { read_bar }
import ./music/song { Song, Voice }

with test_tabs

const paper_width = 720

fn rows_shown(tab: BrowserTab) -> List<Text> {
  tab.texts(css(".cues td")).chunks(7).list().map(cells => cells.join("|"))
}

fn cue_rows(tab: BrowserTab) -> List<Text> {
  tab.click("Cues")
  rows_shown(tab)
}

test "the cues list the syllables that fall together, and the breaths, in order" {
  expect cue_rows(open_tab("/")) == [
    "1|1 of 6|Enter together|Wo- (s)|||Wo- (d)",
    "2|1 of 6|Enter together|si- (m)|||wo- (d)",
    "2|4 of 6|Enter together||ma (s,)|ma (m)|za (d)",
    "2|6 of 6|Breathe for 1/3 step||||",
    "3|Step 1, 1 of 6|All four enter|ka- (l)|ka- (f)|ka- (d')|ka- (f)",
    "3|Step 1, 4 of 6|Enter together||nye (f)||nye (f)",
    "3|Step 2, 1 of 6|Enter together|nye (t)|ka- (r)||ka- (s)",
    "3|Step 2, 4 of 6|Enter together||nye (r)|nye (s)|nye (s,)",
    "4|Step 1, 1 of 3|All four enter|son- (s)|son- (m)|son- (d')|son- (d)",
    "4|Step 2, 1 of 2|Enter together||ke (d)|ke (s)|ke (d)",
    "4|Step 2, 2 of 2|Breathe for 1/2 step||||",
  ]
}

test "a dot brings the next note in with another voice's" {
  tab = open_bar(hamba_bar())
  tab.click("Leader, bar 1, part 1.1: d ham-")
  expect cue_rows(tab)[1] == "1|3 of 8|Enter together|ba (r)|||ham- (d)"
  tab.click("Dot")
  expect rows_shown(tab)[1] == "1|4 of 8|Enter together|ba (r)|||ba (s,)"
}

test "a dot shortens a breath, which a quicker tempo then loses" {
  tab = open_bar(duet(2, "(d:A- .) r:men"))
  tab.click("Leader, bar 1, part 1.1: d A-")
  expect cue_rows(tab) == ["1|2 of 4|Breathe for 1/2 step||||"]
  tab.click("Dot")
  expect rows_shown(tab) == ["1|4 of 8|Breathe for 1/4 step||||"]
  tab.type("Tempo", "80")
  expect tab.count(css(".cues .cue-what")) == 0
}

fn counts_cued(tab: BrowserTab) -> List<Text> {
  tab.click("Cues")
  tab.texts(css(".cues .cue-count"))
}

test "a count in a cut bar is given within its figure" {
  expect counts_cued(open_bar(ordinary_bar())) == [
    "Step 1, 1 of 6", "Step 2, 1 of 4", "Step 3, 1 of 4", "Step 3, 3 of 4", "Step 4, 1 of 2",
    "Step 4, 2 of 2",
  ]
  expect counts_cued(open_bar(wide_triplet_bar()))
    == ["Steps 1–2, 1 of 6", "Step 3, 1 of 4", "Step 4, 1 of 1"]
  expect counts_cued(open_bar(fine_bar())) == ["Step 1, 1 of 729", "Step 2, 1 of 2197"]
}

test "a count in a bar of one figure names no step" {
  expect counts_cued(open_bar(duet(3, "s s s s", bass: "d d d"))) == ["1 of 12"]
}

test "a breath across a cut has one cue, with its whole length" {
  expect cue_rows(open_bar(quickening_bar())) == [
    "1|Step 1, 1 of 1|Breathe for 3/2 steps||||",
    "1|Step 3, 1 of 3|Enter together|si (l)|||oh (d)",
  ]
}

test "a place in a figure that's too fine to count is given as a share of it" {
  (fine, finer) = ("((d r*8) m*8) (s*3 l*8)", "((d*5 r*8)*5 m*8) (s l*6)")
  expect counts_cued(open_bar(duet(2, ". ({fine})", bass: ". ({finer})")))
    == ["Step 1, 1 of 1", "Step 2, 0 of the figure", "Step 2, 1/2 of the figure"]
  expect counts_cued(open_bar(duet(1, fine, bass: finer))) == ["0 of the bar", "1/2 of the bar"]
}

test "a silence is a breath at a fifth of a second, and is marked nowhere once it's shorter" {
  tab = open_with(solo(2, "(d*3 .) r"))
  for (tempo, marks) in [("75", 1), ("76", 0), ("75", 1)] {
    tab.type("Tempo", tempo)
    expect cue_rows(tab) == List.filled(marks, "1|4 of 8|Breathe for 1/4 step||||")
    tab.click("Teach this bar")
    expect tab.count(css(".wheel .air")) == marks and tab.count(css(".breathe .on-count")) == marks
    tab.click("Rehearsal chart")
    expect tab.count(css(".breath")) == marks and tab.texts(css(".pulses")) == ["8 pulses"]
  }
}

test "a breath across bar lines has one cue, and is marked in each bar that it reaches" {
  (leader, cue) = each(
    ("d (r*7 .) | (. m*7) f", "1|Step 2, 8 of 8|Breathe for 1/4 step||||"),
    ("d . | . . | . m", "1|2 of 2|Breathe for 4 steps||||"),
  )
  song = solo(2, leader)
  tab = open_with(song)
  for bar in 1..=song.bars.size { expect tab.count(css("#bar-{bar} .breath")) == 1 }
  expect cue_rows(tab) == [cue]
  tab.click("Teach this bar")
  for bar in 1..=song.bars.size {
    if bar > 1 { tab.click("Next bar") }
    if bar == 1 and tab.count(css(".choice")) > 0 { tab.click("Step 2 count 8") }
    expect tab.count(css(".wheel .air")) == 1
  }
}

test "a short silence that ends at the bar line isn't a breath" {
  tab = open_with(solo(2, "d (r*7 .) | m f"))
  expect tab.count(css(".breath")) == 0 and cue_rows(tab).is_empty()
}

fn print_cues(tab: BrowserTab) {
  tab.click("Cues")
  tab.resize(paper_width, 1000)
  tab.set_printing(true)
}

// Nothing has to be scrolled to, is cut off, leaves its cell or is past an edge.
fn can_all_be_read(tab: BrowserTab, width: Int) -> Bool {
  not tab.overflows_horizontally(css("html, .cues, .cues th, .cues td"))
    and tab.bounding_boxes(css(".cues th, .cues td"))
      .all(box => box.x >= 0.0 and box.x + box.width <= F64(width))
}

test "the sample's cues have all seven columns on paper" {
  tab = open_tab("/")
  print_cues(tab)
  rows = rows_shown(tab)
  expect tab.texts(css(".cues th")) == ["Bar", "Count", "Cue", "Leader", "Alto", "Tenor", "Bass"]
  expect rows.size == 11 and rows[0] == "1|1 of 6|Enter together|Wo- (s)|||Wo- (d)"
  expect rows[8] == "4|Step 1, 1 of 3|All four enter|son- (s)|son- (m)|son- (d')|son- (d)"
  expect can_all_be_read(tab, paper_width)
}

test "the sample's cues have all four voices' columns at 1024 by 720" {
  tab = open_tab("/")
  tab.resize(1024, 720)
  tab.click("Cues")
  expect tab.texts(css(".cues th"))[3..] == ["Leader", "Alto", "Tenor", "Bass"]
  expect can_all_be_read(tab, 1024)
}

test "long words in a cue can be read in full, on the screen and on paper" {
  leader = "(d:Siyahamba r:ekukhanyeni m:kwenkhosi)*8 (d r)*4"
  tab = open_bar(read_bar(12, [
    leader,
    "fe':Hallelujah",
    "s:Masithokoze",
    "ma,:Ngiyakuthandamntanami",
  ]))
  words: List<Text> = [
    "Siyahamba (d)",
    "Hallelujah (fe')",
    "Masithokoze (s)",
    "Ngiyakuthandamntanami (ma,)",
  ]
  tab.click("Cues")
  for width in [360, 768, 1024] {
    tab.resize(width, 720)
    expect tab.texts(css(".cues td"))[3..] == words and can_all_be_read(tab, width)
  }

  print_cues(tab)
  expect rows_shown(tab) == ["1|Steps 1–8, 1 of 3|All four enter|{words.join("|")}"]
  expect can_all_be_read(tab, paper_width)
}

test "a hundred bars' cues are all on paper" {
  set_time_limit(120s)
  tab = open_with(Song { tempo: 60, bars: List.filled(100, quickening_bar()) })
  print_cues(tab)
  rows = rows_shown(tab)
  expect rows.size == 200 and rows.last() == "100|Step 3, 1 of 3|Enter together|si (l)|||oh (d)"
  expect can_all_be_read(tab, paper_width)
}

// Under headings, each row has a cell for every one. Without them, it says that its number is a
// bar's, and has no empty cell.
fn is_labeled(tab: BrowserTab) -> Bool {
  (bars, cells) = (tab.texts(css(".cues td:first-child")), tab.texts(css(".cues td")))
  if tab.is_visible(css(".cues th")) {
    return cells.size == 7 * bars.size and bars.all(bar => bar.to_int() is not none)
  }

  bars.all(bar => bar.starts_with("Bar ")) and not cells.has("")
}

// Its last bar has a three-digit number, and the widest syllables that can be written.
fn widest_song() -> Song {
  note = "ma,,:{"W".repeat(max_syllable_size)}"
  Song { bars: List.filled(99, duet(1, "d")) + [read_bar(12, [note, note, note, note])] }
}

test "any song's cues can be read at any width, and paper has every cue and every voice" {
  set_time_limit(120s)
  song = each(widest_song(), draw_song(1), draw_song(2), draw_song(3), draw_solo(6), draw_solo(7))
  tab = open_with(song)
  tab.click("Cues")

  // The page's layout changes after 768 and at 896.
  for width in [360, 500, 768, 769, 895, 896, 1024, 1280, 1920] {
    tab.resize(width, 720)
    expect can_all_be_read(tab, width) and is_labeled(tab)
  }

  print_cues(tab)
  bars = score_of(song.bars)
  entries = bars.flat_map(bar => bar.entries)
  breaths = bars.flat_map(bar => breaths_in(bars, bar.index, song.tempo))
  expect rows_shown(tab).size == entries.size + breaths.count(breath => breath.begins_here)
  for voice in Voice.all {
    expect tab.texts(css(".cue-{voice.name}")).count(words => not words.is_empty())
      == entries.count(entry => entry.voices.has(voice))
  }

  // The second is A4 with margins of an inch.
  for width in [paper_width, 600] {
    tab.resize(width, 1000)
    expect can_all_be_read(tab, width) and is_labeled(tab)
  }
}

test "on a phone a cue is headed by its bar, and leaves out the voices that have nothing" {
  tab = open_tab("/")
  tab.resize(390, 844)
  tab.click("Cues")
  expect card(tab, 1) == ["Bar 1", "1 of 6", "Enter together", "Wo- (s)", "Wo- (d)"]
  expect voices_named(tab, 1) == [:leader, :bass]
  expect card(tab, 4) == ["Bar 2", "6 of 6", "Breathe for 1/3 step"]
  expect voices_named(tab, 4).is_empty()
}

fn card(tab: BrowserTab, cue: Int) -> List<Text> {
  tab.texts(css(".cues tbody tr:nth-of-type({cue}) td"))
}

// A card names each cell that it shows by that cell's label.
fn voices_named(tab: BrowserTab, cue: Int) -> List<Voice> {
  Voice.all.filter(
    voice => tab.is_visible(css(".cues tbody tr:nth-of-type({cue}) [data-label={voice.label}]"))
  )
}
