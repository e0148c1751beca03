import json
import test_tabs { BrowserTab, becomes_true, css, open_tab, wait }
import ./helpers { choose, open_bar, open_with, saved_song }
import ./music/cases { duet, fine_bar, ordinary_bar, quickening_bar, solo, wide_triplet_bar }
import ./music/song { Bar, Song }

with test_tabs

test "three against two is taught on a count of six" {
  tab = open_tab("/")
  tab.click("Teach this bar")
  expect tab.texts(css("h3")) == ["Bar 1: 3 against 2"]
  expect tab.texts(css(".advice")) == ["Count to 6. Each pulse lasts 1/3 step."]
  expect tab.texts(css(".lesson .voice-leader .on-count")) == ["1 Wo-", "3 za-", "5 ni"]
  expect tab.texts(css(".lesson .voice-bass .on-count")) == ["1 Wo-", "4 za"]
  expect tab.texts(css(".lesson .voice-alto dd")) == ["rests"]
  expect tab.texts(css(".together .on-count")) == ["1 2 voices"]
  expect tab.count(css(".choice")) == 0
}

test "a bar with a tie and a breath is counted too" {
  tab = open_tab("/")
  tab.click("Leader, bar 4, part 2.1: tie")
  tab.click("Teach this bar")
  expect tab.texts(css("h3")) == ["Bar 4, Step 1"]
  expect tab.texts(css(".lesson .voice-leader .on-count")) == ["1 son-", "3 ke"]
  expect tab.texts(css(".together .on-count")) == ["1 4 voices"]
  expect tab.texts(css(".breathe dd")) == ["no shared gap in this figure is long enough"]
  tab.click("Step 2 count 2")
  expect tab.texts(css(".lesson .voice-leader dd")) == ["holds its note"]
  expect tab.texts(css(".together .on-count")) == ["1 3 voices"]
  expect tab.texts(css(".breathe .on-count")) == ["2 for 1"]
  expect tab.attribute(css(".wheel .air circle"), "transform") == "rotate(90)"
  expect tab.attribute(css(".wheel .air circle"), "stroke-dasharray") == "50 100"
}

test "the wheel puts the basses' second note at the bottom" {
  tab = open_tab("/")
  tab.click("Teach this bar")
  note = css(".wheel .voice-bass text", text: "s,")
  expect tab.attribute(note, "y") == "38"
  expect tab.count(css(".wheel .onset")) == 5 and tab.count(css(".wheel .meeting")) == 1
}

test "an empty bar says what to do" {
  tab = open_tab("/")
  tab.click("New bar")
  tab.click("Teach this bar")
  expect tab.has_text(css(".advice"), "Nobody sings in this bar yet.")
}

test "time runs clockwise, so a note a quarter of the way through is at three o'clock" {
  tab = open_tab("/")
  tab.click("Add")
  tab.click("t")
  tab.click("Teach this bar")
  expect tab.attribute(css(".wheel .voice-leader text", text: "t"), "x") == "92"
}

fn teach(bars: [Bar]) -> BrowserTab {
  tab = open_with(Song { tempo: 60, bars })
  tab.click("Teach this bar")
  tab
}

fn taught(tab: BrowserTab) -> Text { tab.texts(css("h3")).join("") }

fn counts_of(tab: BrowserTab, row: Str) -> Text {
  tab.texts(css(".lesson .{row} .on-count b")).join(" ")
}

test "a cut bar's figures are listed, and the first is taught" {
  tab = teach([ordinary_bar()])
  expect tab.texts(css(".choice"))
    == ["Step 1 count 6 3 against 2", "Step 2 count 4", "Step 3 count 4", "Step 4 count 2"]
  expect taught(tab) == "Bar 1, Step 1: 3 against 2"
  expect tab.texts(css(".advice")) == ["Count to 6. Each pulse lasts 1/6 step."]
  expect counts_of(tab, "voice-leader") == "1 3 5" and counts_of(tab, "voice-bass") == "1 4"
  expect tab.texts(css(".wheel .pulse")) == ["1", "2", "3", "4", "5", "6"]
  expect tab.texts(css(".wheel .name")) == ["s", "s", "l", "d", "d"]
}

test "a figure is picked by mouse, touch or keys, and fills the wheel" {
  tab = teach([wide_triplet_bar()])
  expect tab.texts(css(".advice")) == ["Count to 6. Each pulse lasts 1/3 step."]
  match each("mouse", "touch", "keys") {
    "mouse" => tab.click("Step 3 count 4")
    "touch" => tab.tap("Step 3 count 4")
    else => tab.press_in("Steps 1–2 count 6 3 against 2", "right")
  }

  expect taught(tab) == "Bar 1, Step 3" and counts_of(tab, "voice-leader") == "1 2 3 4"
  expect tab.attribute(css(".wheel .voice-leader text", text: "s"), "x") == "92"
  expect tab.attribute(css(".wheel .voice-alto .held circle"), "stroke-dasharray") == "100 100"
  expect tab.count(css(".wheel .voice-alto .onset")) == 0
}

test "a figure has as much of a breath, or of a held note, as falls in it" {
  tab = teach([quickening_bar()])
  expect tab.texts(css(".lesson dd"))
    == ["rests", "rests", "rests", "rests", "never in this figure", "1 for 1"]
  tab.click("Step 2 count 2")
  expect tab.texts(css(".lesson .on-count")) == ["2 Nko-", "1 for 1"]
  expect tab.attribute(css(".wheel .air circle"), "stroke-dasharray") == "50 100"
  tab.click("Step 4 count 5")
  expect tab.texts(css(".lesson .voice-bass dd")) == ["holds its note"]
  expect tab.count(css(".wheel .air")) == 0
}

test "a breath that only just reaches over a cut can be seen on the wheel" {
  tab = teach([duet(2, ". (((. d*8) d*8) d*8)")])
  tab.click("Step 2 count 729")
  expect tab.attribute(css(".wheel .air circle"), "stroke-dasharray") == "1 100"
  expect tab.attribute(css(".wheel .air circle"), "transform") == "rotate(-90)"
}

test "a bar that's too fine to count is taught by its figures" {
  tab = teach([fine_bar()])
  expect counts_of(tab, "voice-leader") == "1 2 10 82"
  tab.click("Step 2 count 2197")
  expect counts_of(tab, "voice-leader") == "1 126 326 846"
}

test "picking isn't saved, and isn't a step to undo" {
  tab = teach([ordinary_bar()])
  tab.click("Step 3 count 4")
  expect tab.is_disabled("Undo") and saved_song(tab)?.bars == [ordinary_bar()]
  tab.reload()
  tab.click("Teach this bar")
  expect taught(tab) == "Bar 1, Step 1: 3 against 2"
}

test "going to another bar picks its first figure, and moving within the bar doesn't" {
  tab = teach([ordinary_bar(), ordinary_bar()])
  tab.click("Step 3 count 4")
  tab.click("Bass")
  tab.click("Rehearsal chart")
  tab.click("Leader, bar 1, part 4.2: d")
  tab.click("Teach this bar")
  expect taught(tab) == "Bar 1, Step 3"
  if each(true, false) {
    tab.click("Next bar")
    expect taught(tab) == "Bar 2, Step 1: 3 against 2"
    tab.click("Previous bar")
  } else {
    choose(tab, "Delete this bar")
  }

  expect taught(tab) == "Bar 1, Step 1: 3 against 2"
}

test "after an edit the pick is the figure that holds its first step, or else the last" {
  tab = teach([wide_triplet_bar()])
  tab.click("Step 4 count 1")
  tab.type("Length of the bar", "2 steps")
  expect taught(tab) == "Bar 1, Step 2"
  tab.click("Undo")
  expect taught(tab) == "Bar 1, Step 4"

  // With twice the steps, the triplet lasts four of them.
  tab.type("Length of the bar", "8 steps")
  expect taught(tab) == "Bar 1, Steps 1–4: 3 against 2"
  tab.click("Undo")
  expect taught(tab) == "Bar 1, Step 4"
}

fn two_busy_bars() -> List<Bar> {
  solo(4, "(s s l) (s*3 m) (r m s m) (r d) | (d r m) (f s l t) d (r m)").bars
}

test "Undo drops the pick if it puts another bar in the picked one's place, but not for an edit" {
  tab = teach(two_busy_bars())
  choose(tab, "Delete this bar")
  tab.click("Step 2 count 4")
  tab.click("Undo")
  expect taught(tab) == "Bar 1, Step 1"

  // Octave up is disabled until a note is picked, and not a divided beat.
  for target in ["Note of part 1.1", "Step 3 count 4", "Octave up", "Undo"] { tab.click(target) }
  expect taught(tab) == "Bar 1, Step 3"
}

test "the pick lasts when Undo takes away a later bar" {
  tab = teach(two_busy_bars())
  for button in ["New bar", "Previous bar", "Step 3 count 4", "Undo"] { tab.click(button) }
  expect tab.texts(css("h2")) == ["Bar 1 of 2"] and taught(tab) == "Bar 1, Step 3"
}

test "the lesson follows the sounding figure, and then goes back to the pick" {
  tab = teach([wide_triplet_bar()])
  tab.set_frame_rate(10)
  tab.click("Step 3 count 4")
  tab.click(each("Play", "Loop bar 1"))
  wait(1100ms)
  expect taught(tab) == "Bar 1, Steps 1–2: 3 against 2"
  expect tab.attribute(css(".hand"), "transform") == "rotate(180)"
  wait(1500ms)
  expect taught(tab) == "Bar 1, Step 3" and tab.count(css(".ahead")) == 2
  expect tab.attribute(css(".hand"), "transform") == "rotate(180)"
  wait(1s)
  expect taught(tab) == "Bar 1, Step 4" and tab.texts(css(".sounding")) == ["Step 4 count 1"]
  tab.click(if tab.is_visible("Stop") { "Stop" } else { "Loop bar 1" })
  expect taught(tab) == "Bar 1, Step 3" and tab.count(css(".hand, .sounding")) == 0
}

test "picking a figure of the sounding bar goes to that bar" {
  tab = teach([duet(1, "d"), ordinary_bar()])
  tab.set_frame_rate(10)
  tab.click("Play")
  wait(2500ms)
  (choice, title) =
    each(("Step 1 count 6 3 against 2", "Step 1: 3 against 2"), ("Step 4 count 2", "Step 4"))
  tab.click(choice)
  tab.click("Stop")
  expect taught(tab) == "Bar 2, {title}"
}

test "a pick is this tab's own, lasts through another's edit, and ends when it opens another song" {
  tab = teach([ordinary_bar()])
  tab.click("Step 3 count 4")
  other = open_tab("/")
  expect other.is_visible("Loop step 1")
  other.type("Syllable of part 1.1", "la")
  expect becomes_true(1s, () => tab.value("Syllable of part 1.1") == "la")
  expect taught(tab) == "Bar 1, Step 3"

  song = Song { title: "Another", bars: [wide_triplet_bar()] }
  other.store_file("songs/another", json.encode(song.to_text()).bytes)
  other.store(:local, "open-song", json.encode("another"))
  expect becomes_true(1s, () => tab.value("Title") == "Another")
  expect taught(tab) == "Bar 1, Steps 1–2: 3 against 2"
}
