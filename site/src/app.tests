import test_tabs { BrowserTab, css, open_tab, role, wait }
import ./helpers { open_bar, open_with, saved_song }
import ./music/breaths { breaths_in }
import ./music/cases { duet, finest_around, finest_ending, ordinary_bar, solo }
import ./music/drawn { draw_solo, draw_song }
import ./music/score { score_of }
import ./music/shorthand { read_bar }
import ./music/song { Song }
import ./wording { pulses_label }

with test_tabs

// Types down a column of the outline, with Enter after each word.
fn type_down(tab: BrowserTab, first_field: Str, text: Str) {
  tab.click(first_field)
  for word in text.words() {
    for letter in word.chars { tab.press("{letter}") }
    tab.press("enter")
  }
}

test "README.md's example runs as shown" {
  tab = open_tab("/")
  for button in ["Songs", "New song"] { tab.click(button) }
  tab.type("Length of the bar", "2 steps")
  tab.click("Add")
  type_down(tab, "Note of beat 1", "s l s")
  type_down(tab, "Syllable of beat 1", "wo- za- ni")
  tab.click(role(:tab, "Bass"))
  type_down(tab, "Note of beat 1", "d s,")
  type_down(tab, "Syllable of beat 1", "wo- za")
  expect saved_song(tab)?.bars == [read_bar(2, ["s:wo- l:za- s:ni", ". .", ". .", "d:wo- s,:za"])]
  expect tab.texts(css(".pulses, .cross-rhythm")) == ["6 pulses", "3 against 2"]
  expect tab.count(css(".entry")) == 1 and tab.texts(css(".count .shared")) == ["1"]

  tab.click("Teach this bar")
  expect tab.texts(css(".advice")) == ["Count to 6. Each pulse lasts 1/3 step."]
  expect tab.texts(css(".lesson .voice-leader .on-count")) == ["1 wo-", "3 za-", "5 ni"]
  expect tab.texts(css(".lesson .voice-bass .on-count")) == ["1 wo-", "4 za"]

  tab.click("Cues")
  expect tab.texts(css(".cues td"))
    == ["1", "1 of 6", "Enter together", "wo- (s)", "", "", "wo- (d)"]
}

test "every view fits a phone" {
  tab = open_tab("/")
  tab.resize(360, 740)
  for name in ["Rehearsal chart", "Teach this bar", "Cues"] {
    tab.click(name)
    expect not tab.overflows_horizontally(css("html"))
  }
}

test "the controls fit, and stay as tall, when the longest figure's loop shows" {
  bar = duet(12, "{"d ".repeat(9)}(d r m f s)*3")
  tab = open_with(Song { tempo: 160, bars: [duet(1, "d"), bar] })
  tab.click("Teach this bar")
  for width in [320, 360, 480, 700, 896, 1024, 1216] {
    tab.resize(width, 740)
    height = tab.bounding_box(css(".top")).height
    tab.click("Next bar")
    tab.click("Steps 10–12 count 5")
    expect tab.is_visible("Loop steps 10–12") and tab.bounding_box(css(".top")).height == height
    expect not tab.overflows_horizontally(css("html, .top, .loop"))
    tab.click("Previous bar")
  }
}

test "on a phone, the message that notes have moved covers neither the keypad nor Undo" {
  tab = open_tab("/")
  tab.resize(360, 740)
  tab.tap("Add")
  wait(1s)
  expect not tab.bounding_box(css(".toast")).overlaps(tab.bounding_box(css(".tools")))
  tab.focus("Undo")
  expect not tab.bounding_box(css(".toast")).overlaps(tab.bounding_box("Undo"))
}

test "on a phone, Dot and its neighbors fit their labels, and its refusal covers none of them" {
  tab = open_bar(duet(2, "(d r) s"))
  tab.resize(360, 740)
  expect not tab.overflows_horizontally(css("html, .tools, .arrange"))
  expect tab.bounding_box("Dot").width >= 24.0
  tab.tap("Leader, bar 1, part 1.2: r")
  tab.tap("Dot")
  wait(1s)
  expect not tab.bounding_box(css(".toast")).overlaps(tab.bounding_box(css(".tools")))
}

test "the chart brings the chosen bar into view" {
  tab = open_tab("/")
  tab.resize(360, 740)
  for _ in 0..3 { tab.click("Next bar") }
  expect 0.0 <= tab.bounding_box(css("#bar-4")).x < 180.0
}

test "no run of random clicks and typing breaks the page" {
  set_time_limit(120s)
  tab = open_tab("/")
  tab.set_frame_rate(4)
  tab.run_random_steps(200)
}

test "nor does a run that begins with a figure looping in the lesson" {
  set_time_limit(120s)
  tab = open_bar(ordinary_bar())
  tab.set_frame_rate(4)
  tab.click("Teach this bar")
  tab.click("Step 4 count 2")
  tab.click("Loop step 4")
  tab.run_random_steps(80)
}

test "the finest rhythms that can be written are shown in every view" {
  lines = ["d*8", "d*7"].map(eleventh => finest_ending(eleventh))
  tab = open_with(Song { bars: [read_bar(12, [lines[0], lines[1], ".", "."])] })
  expect tab.texts(css(".pulses, .common-pulse b")) == ["too fine to count", "too fine to count"]
  expect tab.count(css(".entry")) == 0

  // Nobody sings in the first nine steps, which each count 1.
  expect tab.texts(css(".count span")) == List.filled(9, "1")
  expect tab.texts(css("[aria-label='Steps 10–12'] p")) == ["too fine to count"]

  // The last note has 1/12 of 1/12 of 1/12 of 1/12 of twelve steps.
  expect tab.texts(css(".rows .length")).last() == "1/1728"
  tab.click("Teach this bar")
  tab.click("Steps 10–12 too fine to count")
  expect tab.texts(css(".advice")) == ["These rhythms only share a pulse that’s too fine to count."]
  tab.click("Loop steps 10–12")
  expect tab.count(css(".hand")) == 1
  tab.click("Cues")
  expect tab.texts(css(".cues td"))[..3] == ["1", "Step 1, 1 of 1", "Breathe for 10 steps"]
}

// Working out these weights takes numbers that a JavaScript number can't hold exactly.
test "a note is dotted exactly in nearly the finest rhythm that can be written" {
  songs = ["{".*7 ".repeat(10)}r*7 m*7", "{".*2 ".repeat(10)}r*3 m"].map(inner => {
    solo(12, finest_around("d*7", inner))
  })

  tab = open_with(songs[0])
  tab.focus("Note of part 12.12.12.11")
  tab.click("Dot")
  expect saved_song(tab) == songs[1]
}

// The page runs as JavaScript, where the other tests of the score don't.
test "the page marks the entries and breaths that the score has, in songs of any depth" {
  set_time_limit(120s)
  seed = u64(each(0..8))
  song = if seed < 6 { draw_song(seed) } else { draw_solo(seed) }
  tab = open_with(song)
  scored = score_of(song.bars)
  by_bar = scored.map(bar => breaths_in(scored, bar.index, song.tempo))
  expect tab.texts(css(".pulses")) == scored.map(bar => pulses_label(bar.pulses))
  for bar in scored {
    name = "#bar-{bar.index + 1}"
    expect tab.count(css("{name} .dot")) == bar.entries.sum(entry => entry.voices.size)
    expect tab.count(css("{name} .breath")) == by_bar[bar.index].size
  }

  tab.click("Teach this bar")
  var meetings = tab.count(css(".wheel .meeting"))
  for _ in 1..tab.count(css(".choice")) {
    tab.press_in(css("#figures [aria-selected=true]"), "right")
    meetings += tab.count(css(".wheel .meeting"))
  }

  expect meetings == scored[0].entries.size
  tab.click("Cues")
  expect tab.count(css(".cues .cue-what"))
    == scored.sum(bar => bar.entries.size + by_bar[bar.index].count(breath => breath.begins_here))
}

test "paper gets the whole chart, and none of the controls" {
  tab = open_tab("/")
  controls = ["Play", "Indent", "Hear Alto", "Cues"]
  expect controls.all(name => tab.is_visible(name))
  tab.resize(720, 1000)
  tab.set_printing(true)
  expect not controls.any(name => tab.is_visible(name))
  expect tab.bounding_boxes(css(".bar")).count(box => box.x >= 0.0 and box.x + box.width <= 720.0)
    == 4
}

test "quick notes and a long title can be read on paper" {
  title = "Siyahamba ekukhanyeni kwenkhosi, for the Easter festival at Orlando West hall"
  leader = "(d:ngi-*7 (r:ya- m:thwa)) s - ."
  tab = open_with(Song { title, bars: [duet(4, leader, bass: "d:dum d:dum")] })
  tab.resize(720, 1000)
  tab.set_printing(true)
  expect tab.overflows_horizontally(css(".lane.voice-leader .cell"))
  expect tab.texts(css(".written-out")) == ["Leader: d ngi- / r ya- / m thwa / s / tie / rest"]
  expect tab.is_visible(title) and not tab.overflows_horizontally(css(".sheet > header > *"))
}
