import test_tabs { css, open_tab, wait }
import ./helpers { choose, open_bar, open_with }
import ./music/cases { duet, ordinary_bar }
import ./music/song { Song }

with test_tabs

test "the song plays through at its tempo, and stops by itself" {
  tab = open_tab("/")
  tab.set_frame_rate(10)
  tab.type("Tempo", "120")
  tab.click("Hear the pulse")
  tab.click("Play")
  wait(2500ms)
  expect tab.count(css("#bar-3 .playhead")) == 1 and tab.count(css(".playhead")) == 1
  tab.click("Teach this bar")
  expect tab.texts(css("h3")) == ["Bar 3, Step 1: 3 against 2"] and tab.count(css(".hand")) == 1

  // Chromium's audio clock doesn't skip ahead with the test's, so the page waits up to two more
  // seconds for it. listening.tests has the exact time at which a song stops.
  wait(4s)
  expect tab.is_visible("Play") and tab.count(css(".hand")) == 0
}

test "the music stops if its last bar is deleted, or another song is opened" {
  tab = open_tab("/")
  tab.set_frame_rate(10)
  tab.click("Teach this bar")
  tab.click("Play")
  wait(7s)
  choose(tab, "Delete this bar")
  wait(2s)
  tab.click("Play")
  tab.click("Songs")
  tab.click("New song")
  expect tab.is_visible("Play")
}

test "the playhead is halfway along a bar when half of it has been heard" {
  tab = open_tab("/")
  tab.set_frame_rate(20)
  tab.type("Tempo", "30")
  tab.click("Play")
  wait(2100ms)
  staff = tab.bounding_box(css("#bar-1 .staff"))
  expect 0.48 < (tab.bounding_box(css(".playhead")).x - staff.x) / staff.width < 0.52
}

test "the playhead goes round just the looped figure" {
  tab = open_bar(ordinary_bar())
  tab.set_frame_rate(20)
  tab.click("Teach this bar")
  tab.click("Step 3 count 4")
  tab.click("Rehearsal chart")
  tab.click("Loop step 3")
  wait(1600ms)
  staff = tab.bounding_box(css(".staff"))
  expect 0.61 < (tab.bounding_box(css(".playhead")).x - staff.x) / staff.width < 0.64
}

test "the real synthesizer plays on after a long tie is cut off" {
  tab = open_with(Song { tempo: 60, bars: ["d", "-", "-"].map(bass => duet(1, "s", bass: bass)) })

  tab.set_frame_rate(4)
  tab.click("Play")
  tab.click("Hear Bass")
  wait(2500ms)
  expect tab.count(css("#bar-3 .playhead")) == 1
}
