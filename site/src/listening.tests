// Listens to what the page sends to its speakers.
import test_tabs { css, open_tab, wait }
import ./helpers { Ear, listen, open_bar, open_with, tick }
import ./music/cases { duet, hamba_bar, solo, three_then_four_bar, wide_triplet_bar }
import ./music/shorthand { read_bar }
import ./music/song { Bar, Song, Tempo }
import ./synth { Speakers }

with test_tabs, Speakers = Ear {}

// Each bar that's been played, as the voice and the MIDI number of each note.
fn bars_heard() -> List<Text> {
  Speakers.queue_bar.calls.map(
    call => call.args.notes.map(note => "{note.voice.name} {note.midi}").join(", ")
  )
}

test "a muted voice is left out, and comes back at the first bar line that's over a second away" {
  tab = open_tab("/")
  tab.set_frame_rate(2)
  tab.type("Tempo", "120")
  tab.click("Hear Leader")
  tab.click("Play")
  listen(500ms)
  tab.click("Hear Leader")
  tab.click("Hear Tenor")
  tab.click("Hear Bass")
  listen(1s)
  expect bars_heard() == [
    "bass 53, bass 48",
    "alto 60, tenor 57, bass 53, bass 53",
    "leader 74, leader 74, leader 77, leader 76, leader 72, alto 70, alto 70, alto 67, alto 67",
  ]
}

test "each voice's button mutes that voice and no other" {
  tab = open_with(Song { key: :c, bars: [read_bar(1, ["d'", "s", "m", "d"])] })
  (label, rest) = each(
    ("Leader", "alto 67, tenor 52, bass 48"),
    ("Alto", "leader 72, tenor 52, bass 48"),
    ("Tenor", "leader 72, alto 67, bass 48"),
    ("Bass", "leader 72, alto 67, tenor 52"),
  )
  tab.click("Hear {label}")
  tab.click(each("Play", "Loop bar 1"))
  expect bars_heard() == [rest]
}

test "the pulse only clicks when it's asked for, and muting leaves it as it was" {
  tab = open_with(Song { tempo: 60, bars: [duet(3, "d d d", bass: "d d")] })
  tab.set_frame_rate(2)
  tab.click("Loop bar 1")
  tab.click("Hear the pulse")
  tab.click("Hear Leader")
  listen(4s)
  expect Speakers.queue_bar.calls.map(call => copy call.args.clicks)
    == [[], [0.0, 0.5, 1.0, 1.5, 2.0, 2.5]]
}

test "a new note, key and tempo are heard from a bar line that's over a second away" {
  tab = open_with(Song { key: :c, tempo: 60, bars: [duet(2, "d")] })
  tab.set_frame_rate(2)
  tab.click("Loop bar 1")
  tab.click("m")
  tab.type("Doh is", "D")
  tab.type("Tempo", "30")
  listen(7s)
  expect bars_heard() == ["leader 60", "leader 66", "leader 66"]
  expect Speakers.queue_bar.calls.map(call => call.args.start) == [0.1, 2.1, 6.1]
}

test "a tie is sung once in the song, and afresh each time in a loop of its bar" {
  tab = open_with(Song { ..solo(1, "d | -"), key: :c, tempo: 60 })
  tab.set_frame_rate(2)
  tab.click("Play")
  listen(3s)
  tab.click("Next bar")
  tab.click("Loop bar 2")
  listen(500ms)
  expect bars_heard() == ["leader 60", "", "leader 60", "leader 60"]
}

test "a loop stays on the chosen bar, follows a new choice, and can be stopped" {
  tab = open_tab("/")
  tab.set_frame_rate(10)
  tab.type("Tempo", "120")
  tab.click("Loop bar 1")
  wait(2500ms)
  expect tab.count(css("#bar-1 .playhead")) == 1
  tab.click("Next bar")
  wait(1s)
  expect tab.count(css("#bar-1 .playhead")) == 1
  wait(1s)
  expect tab.count(css("#bar-2 .playhead")) == 1
  tab.click("Loop bar 2")
  expect tab.count(css(".playhead")) == 0
}

test "Stop silences what's been queued, and nothing more is played" {
  tab = open_tab("/")
  tab.set_frame_rate(2)
  tab.click("Play")
  silences = Speakers.silence.calls.size
  tab.click("Stop")
  listen(5s)
  expect Speakers.silence.calls.size == silences + 1 and bars_heard().size == 1
}

// The MIDI numbers that are sounding halfway through each of the drone's bars.
fn sounding_in_each_bar() -> List<List<Int>> {
  var ringing = List<(Int, F64, F64)>(), heard = List<List<Int>>()
  for call in Speakers.queue_bar.calls {
    bar_line = call.args.start
    if call.args.cuts_off { ringing.clear() }
    for note in call.args.notes {
      ringing.push((note.midi, bar_line + note.start, bar_line + note.start + note.length))
    }

    middle = bar_line + 0.5
    heard.push(ringing.filter(((_, from, to)) => from <= middle < to).map(it => it.0))
  }

  heard
}

// The basses hold one note through four bars of a second each, under a leader who doesn't. It's
// been queued, and the first bar line is just over a second away.
fn play_drone() -> test_tabs.BrowserTab {
  bars = ["d", "-", "-", "-"].map(bass => duet(1, "s", bass: bass))
  tab = open_with(Song { key: :c, tempo: 60, bars })
  tab.set_frame_rate(2)
  tab.click("Play")
  tab
}

test "a voice that's muted in a long tie stops at a bar line, and can come back in" {
  tab = play_drone()
  tab.click("Hear Bass")
  listen(2s)
  tab.click("Hear Bass")
  listen(2s)
  expect sounding_in_each_bar().map(midis => midis.sorted()) == [[48, 67], [67], [67], [48, 67]]
}

test "a long tie that's edited as it's sung is heard as it's now written" {
  tab = play_drone()
  tab.click("Bass, bar 1, beat 1: d")
  tab.click("r")
  tab.click("Bass, bar 4, beat 1: tie")
  tab.click("Rest")
  listen(4s)
  expect sounding_in_each_bar().map(midis => midis.sorted()) == [[48, 67], [50, 67], [50, 67], [67]]
}

test "a long tie isn't sung again for a change that doesn't touch it" {
  tab = play_drone()
  tab.click("m")
  tab.click("Hear Alto")
  listen(4s)
  expect bars_heard() == ["leader 67, bass 48", "leader 67", "leader 67", "leader 67"]
}

fn ms(seconds: F64) -> Int {
  (seconds * 1000.0).round().to_int() else panic("it's a short song")
}

// When each note begins and how long it lasts, in milliseconds on the audio clock.
fn rhythm_heard() -> List<(Int, Int)> {
  Speakers.queue_bar.calls.flat_map(
    call => call.args.notes.map(note => (ms(call.args.start + note.start), ms(note.length)))
  )
}

fn clicks_heard() -> List<Int> {
  Speakers.queue_bar.calls.flat_map(call => call.args.clicks.map(it => ms(call.args.start + it)))
}

test "after a dot, the leader and the basses sing their \"ba\" together" {
  tab = open_bar(hamba_bar())
  tab.click("Leader, bar 1, part 1.1: d ham-")
  tab.click("Dot")
  tab.click("Play")

  // The bar begins at 100.
  (leader, bass) = (rhythm_heard()[..3], rhythm_heard()[3..])
  expect leader == [(100, 750), (850, 250), (1100, 1000)]
  expect bass == [(100, 250), (350, 250), (600, 250), (850, 250), (1100, 1000)]
}

test "a cut bar clicks on its figures' pulses, in the song and in a loop" {
  tab = open_bar(three_then_four_bar())
  tab.click("Hear the pulse")
  tab.click(each("Play", "Loop bar 1"))
  expect clicks_heard() == [100, 433, 767, 1100, 1350, 1600, 1850]
}

test "speakers that start half a second late play every note in full"
    with Speakers = Ear { delay: 500ms } {
  tab = open_with(Song { ..solo(2, "d r | m f"), tempo: 60 })
  tab.set_frame_rate(2)
  tab.click("Play")
  silences = Speakers.silence.calls.size
  listen(4580ms)
  expect rhythm_heard() == [(100, 1000), (1100, 1000), (2100, 1000), (3100, 1000)]
  expect Speakers.silence.calls.size == silences
}

test "however late the speakers start, up to two seconds, all is heard in time and then it stops"
    with Speakers = Ear { delay: each(0s, 100ms, 240ms, 1s, 2s) } {
  set_time_limit(120s)
  (steps, leader, rhythm): (Int, Str, List<(Int, Int)>) = each(
    (1, "d", [(100, 500)]),
    (
      1,
      "d | r | - | m f | . | s",
      [(100, 500), (600, 1000), (1600, 250), (1850, 250), (2600, 500)],
    ),
    (5, "d | r", [(100, 2500), (2600, 2500)]),
  )
  (last_start, last_length) = rhythm[rhythm.size - 1]
  tab = open_with(Song { ..solo(steps, leader), tempo: 120 })
  tab.set_frame_rate(2)
  tab.click("Play")
  silences = Speakers.silence.calls.size
  while ms(Speakers.time()) < last_start + last_length - tick.ms() { wait(tick) }
  expect rhythm_heard() == rhythm
  expect Speakers.silence.calls.size == silences and tab.is_visible("Stop")
  listen(200ms)
  expect tab.is_visible("Play")
}

test "the song still ends if the speakers never start" with Speakers = Ear { delay: 1h } {
  tab = open_with(Song { ..solo(1, "d | r"), tempo: 60 })
  tab.set_frame_rate(2)
  tab.click("Play")
  listen(4500ms)
  expect tab.is_visible("Play")
}

// Each time round, as when it begins and then each note's MIDI number, start and length.
fn rounds_heard() -> List<Text> {
  Speakers.queue_bar.calls.map(call => {
    notes = call.args.notes.map(note => "{note.midi} {ms(note.start)}+{ms(note.length)}")
    "{ms(call.args.start)}: {notes.join(", ")}"
  })
}

fn loop_step_2(bar: Bar) -> test_tabs.BrowserTab {
  tab = open_bar(bar)
  tab.set_frame_rate(2)
  tab.click("Teach this bar")
  tab.click("Step 2 count 4")
  tab.click("Loop step 2")
  tab
}

const four_quarters = "65 0+250, 67 250+250, 69 500+250, 71 750+250"

test "a looped figure is sung afresh each time, and another pick is heard from a later time round" {
  tab = loop_step_2(duet(3, "(d r m) (f s l t) (d .)", bass: "d - (- s)"))
  listen(1s)
  tab.click("Step 3 count 2")
  expect tab.texts(css("h3")) == ["Bar 1, Step 3"] and tab.count(css(".hand")) == 0
  listen(1500ms)
  expect tab.count(css(".hand")) == 1 and tab.attribute("Loop step 3", "aria-pressed") == "true"
  expect rounds_heard() == [
    "100: {four_quarters}, 48 0+1000",
    "1100: {four_quarters}, 48 0+1000",
    "2100: 60 0+500, 48 0+500, 55 500+500",
    "3100: 60 0+500, 48 0+500, 55 500+500",
  ]
}

test "an edit that leaves one figure loops the whole bar, and Undo brings the pick back" {
  tab = loop_step_2(three_then_four_bar())
  tab.click("Remove")
  listen(1500ms)
  expect tab.attribute("Loop steps 1–2", "aria-pressed") == "true"
  tab.click("Undo")
  expect tab.texts(css("h3")) == ["Bar 1, Step 2"]
  listen(2s)
  expect rounds_heard() == [
    "100: {four_quarters}",
    "1100: 65 1000+250, 67 1250+250, 69 1500+250, 71 1750+250",
    "3100: {four_quarters}",
    "4100: {four_quarters}",
  ]
}

test "a looped figure has its own clicks, and takes up muting and tempo the next time round" {
  tab = loop_step_2(duet(2, "(d r m) (f s l t)", bass: "d"))
  tab.click("Hear Leader")
  tab.click("Hear the pulse")
  tab.type("Tempo", "30")
  listen(3500ms)
  expect rounds_heard() == ["100: {four_quarters}, 48 0+1000", "1100: 48 0+2000", "3100: 48 0+2000"]
  expect clicks_heard() == [1100, 1600, 2100, 2600, 3100, 3600, 4100, 4600]
}

test "a looped figure goes round with no gap, however late the speakers start"
    with Speakers = Ear { delay: each(240ms, 2s) } {
  _ = loop_step_2(three_then_four_bar())
  listen(4200ms)
  expect rhythm_heard() == List.filled_by(20, i => (100 + 250 * i, 250))
}

test "a figure's loop replaces what was playing, and can be stopped from any view" {
  tab = open_bar(wide_triplet_bar())
  tab.set_frame_rate(2)
  tab.click(each("Play", "Loop bar 1"))
  wakes = Speakers.wake.calls.size
  tab.click("Loop steps 1–2")
  expect Speakers.wake.calls.size == wakes + 1 and tab.is_visible("Play")
  expect tab.attribute("Loop bar 1", "aria-pressed") == "false"
  expect bars_heard()[1..] == ["leader 60, leader 62, leader 64, alto 67, bass 48, bass 48"]
  tab.click(each("Rehearsal chart", "Teach this bar", "Cues"))
  silences = Speakers.silence.calls.size
  tab.click("Loop steps 1–2")
  listen(2500ms)
  expect Speakers.silence.calls.size == silences + 1 and bars_heard().size == 2
}

test "a bar of one figure only offers a figure's loop while one is running" {
  tab = open_with(Song { key: :c, tempo: 60, bars: [three_then_four_bar(), duet(1, "s")] })
  tab.set_frame_rate(2)
  tab.click("Loop step 1")
  tab.click("Next bar")
  listen(500ms)
  expect bars_heard() == ["leader 60, leader 62, leader 64", "leader 67"]
  tab.click("Loop step 1")
  expect tab.texts(css(".loop")) == ["Loop bar 2"]
}

// A page test's timers are never late. So this asks what would happen if one were: how much has
// been queued, at every moment, for the speakers to go on with.
test "whatever plays, the page could be busy for 0.8 s, and nothing is fixed over a second ahead"
    with Speakers = Ear { delay: each(0s, 500ms) } {
  set_time_limit(120s)
  (button, tempo, length) =
    each(("Play", 160, 750), ("Loop bar 1", 80, 1500), ("Loop step 1", 160, 375))
  tab = open_with(Song { tempo: Tempo(tempo), bars: List.filled(8, three_then_four_bar()) })
  tab.set_frame_rate(2)
  tab.click(button)
  for _ in 0..150 {
    starts = Speakers.queue_bar.calls.map(call => ms(call.args.start))
    expect starts == List.filled_by(starts.size, i => 100 + i * length)
    until_last = starts[starts.size - 1] - ms(Speakers.time())
    expect until_last <= 1000 and until_last + length >= 800
    wait(tick)
  }
}
