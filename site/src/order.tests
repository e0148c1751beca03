// The order in which bars are sung, when some are added or deleted as the song plays.
import test_tabs { BrowserTab, css, wait }
import ./helpers { Ear, open_with, solo }
import ./music/song { Song }
import ./synth { Speakers }

with test_tabs, Speakers = Ear {}

// Each bar lasts a second, and the first is heard at 0.1 s.
fn play(leader: Str, picked_bar: Int) -> BrowserTab {
  tab = open_with(Song { ..solo(1, leader), key: :c, tempo: 60 })
  tab.set_frame_rate(20)
  for _ in 1..picked_bar { tab.click("Next bar") }
  tab.click("Play")
  tab
}

fn choose(tab: BrowserTab, item: Str) {
  tab.click("More for this bar")
  tab.click(item)
}

table name_of(midi: Int?) -> Str {
  none     => "·"
  some(60) => "d"
  some(62) => "r"
  some(64) => "m"
  some(65) => "f"
  some(67) => "s"
  else     => "?"
}

// Lets the song end, and returns what was sung in each second.
fn sung(tab: BrowserTab) -> Text {
  while tab.is_visible("Stop") { wait(500ms) }
  calls = Speakers.queue_bar.calls
  for i, call in calls { expect (call.args.start - 0.1 - F64(i)).abs() < 1e-9 }
  calls.map(call => "{name_of(call.args.notes.first()?.midi)}").join(" ")
}

// The note of the bar that has the playhead.
fn under_playhead(tab: BrowserTab) -> List<Text> {
  tab.texts(css(".bar:has(.playhead) .voice-leader .cell > :first-child"))
}

test "deleting an earlier bar skips none, and undoing that repeats none" {
  tab = play("d | r | m | f | s", 1)
  wait(1500ms)
  choose(tab, "Delete this bar")
  expect under_playhead(tab) == ["r"]
  wait(1s)
  if each(false, true) { tab.click("Undo") }
  expect under_playhead(tab) == ["m"]
  expect sung(tab) == "d r m f s"
}

test "adding an earlier bar repeats none" {
  tab = play("d | r | m | f", 1)
  wait(2500ms)
  tab.click("New bar")
  expect sung(tab) == "d r m f"
}

test "a sounding bar that's deleted finishes, and the one that followed it comes next" {
  tab = play("d | r | m | f", 2)
  wait(each(1150ms, 1500ms))
  choose(tab, "Delete this bar")
  expect sung(tab) == "d r m f"
}

test "a bar that's added further on is sung in its turn" {
  tab = play("d | r | m | f", 3)
  wait(500ms)
  tab.click("New bar")
  expect sung(tab) == "d r m · f"
}
