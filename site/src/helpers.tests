import json
import random
import test_tabs { BrowserTab, css, open_tab, wait }
import ./music/performance { SungNote }
import ./music/song { Bar, Song }
import ./synth { Speakers }

// Opens the page on a song that has been saved before.
pub fn open_with(song: Song) -> BrowserTab {
  tab = open_tab("/")
  tab.store_file("songs/first", json.encode(song.to_text()).bytes)
  tab.reload()
  tab
}

// Opens it on a song of one bar, in C, with a step each second.
pub fn open_bar(bar: Bar) -> BrowserTab { open_with(Song { key: :c, tempo: 60, bars: [bar] }) }

// Chooses an item from the picked bar's menu.
pub fn choose(tab: BrowserTab, item: Str) {
  tab.click("More for this bar")
  tab.click(item)
}

pub fn saved_song(tab: BrowserTab) -> Song? {
  id = json.try_decode<Text>(tab.stored(:local, "open-song") else "") else "first"
  file = try tab.stored_file("songs/{id}")
  Song.from_text(try json.try_decode<Text>(try file.body.utf8()))
}

// Reads a voice's bar off the chart, as in "s l ·".
pub fn notes(tab: BrowserTab, bar: Int, voice: Str) -> Text {
  tab.texts(css("#bar-{bar} .voice-{voice} .cell > :first-child")).join(" ")
}

pub fn words(tab: BrowserTab, bar: Int, voice: Str) -> Text {
  tab.texts(css("#bar-{bar} .voice-{voice} .syllable"))
    .filter(word => not word.is_empty())
    .join(" ")
}

// Reads each row's length in steps off the outline.
pub fn lengths(tab: BrowserTab) -> Text { tab.texts(css(".rows .length")).join(" ") }

// A field's text is selected as it's entered, so the first letter replaces it.
pub fn visit(tab: BrowserTab, field: Str, keys: Str) {
  tab.click(field)
  tab.press("ctrl+a")
  for key in keys.words() { tab.press(key) }
}

// These run through notes, ties, empty fields and mistakes, in any order.
const bursts: List<Text> = [
  "s ,", "f e", "d '", "f i", "d o h", "l", "'", "-", "x", "backspace", "end backspace",
  "end backspace backspace backspace", "ctrl+a backspace", "ctrl+a m", "ctrl+a -",
]

pub fn draw_keys(edit rng: random.Rng) -> Text {
  List.filled_by(1 + rng.below(3), _ => copy bursts[rng.below(bursts.size)]).join(" ")
}

// Stands in for the speakers. Its clock begins to run `delay` after it's first read.
pub data Ear { delay: Duration = 0s, first_read: Moment? = none }

pub Ear is Speakers {
  fn wake(self) {}
  fn silence(self) {}
  fn queue_bar(self, _notes: [SungNote], _clicks: [F64], _start: F64, _cuts_off: Bool) {}

  fn time(edit self) -> F64 {
    first_read = @first_read else Clock.now()
    @first_read = first_read
    F64(max((Clock.now() - first_read - @delay).ms(), 0)) / 1000.0
  }
}

pub const tick = 20ms

// The Ear's clock can stand still for the whole of one wait, so this waits in short ticks, as a
// real audio clock moves. Longer ticks make a long test quicker.
pub fn listen(time: Duration, ticks: Duration = tick) {
  for _ in 0..time.ms() / ticks.ms() { wait(ticks) }
}
