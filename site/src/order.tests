// The order in which bars are sung, when some are added or deleted as the song plays.
import random
import test_tabs { BrowserTab, becomes_true, css, open_tab, wait }
import ./helpers { Ear, choose, listen, open_with }
import ./music/cases { solo }
import ./music/song { Song, Steps, Tempo }
import ./synth { Speakers }

with test_tabs, Speakers = Ear {}

// The first bar is heard at 0.1 s.
fn play(leader: Str, picked_bar: Int, tempo: Tempo = 60, steps: Steps = 1) -> BrowserTab {
  tab = open_with(Song { ..solo(steps, leader), key: :c, tempo })
  tab.set_frame_rate(20)
  for _ in 1..picked_bar { tab.click("Next bar") }
  tab.click("Play")
  tab
}

table name_of(midi: Int?) -> Str {
  none     => "·"
  some(60) => "d"
  some(62) => "r"
  some(64) => "m"
  some(65) => "f"
  some(67) => "s"
  else     => "?"
}

// Lets the song end, and returns what was sung in each bar. They have to follow without a pause.
fn sung(tab: BrowserTab, bar_seconds: F64 = 1.0) -> Text {
  while tab.is_visible("Stop") { wait(500ms) }
  calls = Speakers.queue_bar.calls
  for i, call in calls {
    expect (call.args.start - 0.1 - F64(i) * bar_seconds).abs() < 1e-9
  }

  calls.map(call => "{name_of(call.args.notes.first()?.midi)}").join(" ")
}

// The note of the bar that has the playhead.
fn under_playhead(tab: BrowserTab) -> List<Text> {
  tab.texts(css(".bar:has(.playhead) .voice-leader .cell > :first-child"))
}

test "deleting an earlier bar skips none, and undoing that repeats none" {
  tab = play("d | r | m | f | s", 1)
  wait(1500ms)
  choose(tab, "Delete this bar")
  expect under_playhead(tab) == ["r"]
  wait(1s)
  if each(false, true) { tab.click("Undo") }
  expect under_playhead(tab) == ["m"]
  expect sung(tab) == "d r m f s"
}

test "adding an earlier bar repeats none" {
  tab = play("d | r | m | f", 1)
  wait(2500ms)
  tab.click("New bar")
  expect sung(tab) == "d r m f"
}

test "a sounding bar that's deleted finishes, and the one that followed it comes next" {
  tab = play("d | r | m | f", 2)
  wait(each(1150ms, 1500ms))
  choose(tab, "Delete this bar")
  expect sung(tab) == "d r m f"
}

test "the sounding bar and the next can both be deleted, and no playhead shows as it finishes" {
  tab = play("d | r | m | f", 2, steps: 3)
  listen(3500ms, ticks: 250ms)
  for _ in 0..2 { choose(tab, "Delete this bar") }
  for _ in 0..5 {
    listen(500ms, ticks: 250ms)
    expect under_playhead(tab).is_empty()
  }

  listen(500ms, ticks: 250ms)
  expect under_playhead(tab) == ["f"] and sung(tab, bar_seconds: 3.0) == "d r f"
}

test "a bar that's deleted once it's been handed to the speakers is still sung" {
  tab = play("d | r | m | f | s", 2)
  listen(600ms)
  choose(tab, "Delete this bar")
  expect sung(tab) == "d r m f s"
}

test "a bar that's added further on is sung in its turn" {
  tab = play("d | r | m | f", 3)
  wait(500ms)
  tab.click("New bar")
  expect sung(tab) == "d r m · f"
}

// Two bars may sing the same note, so the model numbers them.
data ModelBar { number: Int, note: Text }

type Model {
  bars: List<ModelBar>,
  undone: List<List<ModelBar>> = [],
  done: List<List<ModelBar>> = [],
  // For each bar that has gone, the one that followed it as it went.
  heirs: Map<Int, Int?> = Map(),
}

fn Model.position(self, number: Int) -> Int? { @bars.find_where(bar => bar.number == number) }

fn Model.become(edit self, take bars: List<ModelBar>) {
  for i, bar in @bars {
    if not bars.has(bar) { @heirs[bar.number] = @bars.get(i + 1)?.number }
  }

  @bars = bars
}

fn Model.after(self, number: Int) -> ModelBar? {
  if @position(number) is some(at) { return @bars.get(at + 1) }
  heir = try try @heirs.get(number)
  if @position(heir) is some(at) { @bars[at] } else { @after(heir) }
}

// Makes one change on the page and in the model, if it can be made. A new bar gets `number`.
fn change_a_bar(tab: BrowserTab, edit model: Model, edit rng: random.Rng, near: Int, number: Int) {
  var bars = model.bars
  at = (near + rng.below(4) - 2).clamp(0, bars.size - 1)
  (silent, repeated) = (ModelBar { number, note: "·" }, ModelBar { ..bars[at], number })
  tab.click(css("#bar-{at + 1} .voice-leader .cell"))
  match rng.below(10) {
    0 => {
      tab.click("New bar")
      bars.insert(at + 1, silent)
    }
    1 => {
      choose(tab, "New bar before it")
      bars.insert(at, silent)
    }
    2 => {
      choose(tab, "Repeat this bar")
      bars.insert(at + 1, repeated)
    }
    3 => {
      choose(tab, "Repeat it at the end")
      bars.push(repeated)
    }
    4..=6 if bars.size > 1 => {
      choose(tab, "Delete this bar")
      _ = bars.remove(at)
    }
    7 | 8 => {
      earlier = model.done.pop() else return
      tab.click("Undo")
      model.undone.push(bars)
      return model.become(earlier)
    }
    else => {
      later = model.undone.pop() else return
      tab.click("Redo")
      model.done.push(bars)
      return model.become(later)
    }
  }

  model.done.push(model.bars)
  model.undone.clear()
  model.become(bars)
}

test "however bars come and go, each is followed by what follows it, and keeps the playhead" {
  set_time_limit(120s)
  var rng = random.new(u64(each(5..9)))
  written: List<Text> = ["d", "r", "r", "m", "f", "s", "d", "m"]
  var model = Model {
    bars: List.filled_by(written.size, i => ModelBar { number: i, note: written[i] }),
  }

  var heard = [model.bars[0]].list(), numbers = written.size
  tab = play(written.join(" | "), 1, tempo: 30)
  wait(100ms)

  // Half a second into a bar its end is over a second away, and a second later the next is fixed.
  for turn in 0..100 {
    sounding = copy heard.get(turn) else break
    for _ in 0..2 {
      listen(500ms, ticks: 250ms)
      for _ in 0..if turn < 6 { rng.below(3) } else { 0 } {
        change_a_bar(tab, edit model, edit rng, model.position(sounding.number) else turn, numbers)
        numbers += 1
      }

      expect tab.texts(css(".bar:has(.playhead) header b"))
        == if model.position(sounding.number) is some(at) { ["Bar {at + 1}"] } else { [] }

      // Where nothing followed, a bar can still be added up to the song's very end.
      if heard.size == turn + 1 and model.after(sounding.number) is some(next) { heard.push(next) }
      listen(500ms, ticks: 250ms)
    }
  }

  expect sung(tab, bar_seconds: 2.0) == heard.map(bar => copy bar.note).join(" ")
}

test "after another tab's change, the song goes on with the next bar's number" {
  tab = play("d | r | m | f | s", 1)
  other = open_tab("/")
  wait(1150ms)
  choose(other, "Delete this bar")
  expect becomes_true(40ms, () => under_playhead(tab) == ["m"])
  expect sung(tab) == "d r f s"
}

test "the playhead stays with a looped bar when one is added before it" {
  tab = play("d | r", 2)
  tab.click("Loop bar 2")
  wait(500ms)
  choose(tab, "New bar before it")
  expect under_playhead(tab) == ["r"]
}
