// Plays the song a bar at a time, so that a change is soon heard. A looped figure is played as if
// it were a short bar.
import ./library
import ./music/lineup { BarId }
import ./music/performance { SungNote, click_times, figure_clicks, round_of, seconds_in, turn_for }
import ./music/song { Voice }
import ./music/span { Span, whole_bar }
import ./order
import ./pick
import ./synth { Speakers }
import ./workspace

// The first bar is heard this many seconds after it's queued.
const latency = 0.1

// The others are queued this many seconds ahead, so that a busy page doesn't make the music
// stumble. A queued bar can't be changed, so this has to stay under the second that README.md
// promises.
const lookahead = 0.9
const top_up_interval = 50ms

// Speakers may start two seconds late, and the playhead then runs ahead of them. It's never let
// further ahead than this, so that a song still ends if they don't start at all.
const longest_lead = 2.0 + 3.0 * latency

pub type Mode = stopped | whole_song | one_bar | one_figure

// `span` is the part of the bar that's played. `start` and `length` are in seconds, on the clock
// that `now` reads.
data Pass { bar: BarId, span: Span, start: F64, length: F64 }

fn Pass.end(self) -> F64 { @start + @length }

pub var mode = Mode.stopped
pub var muted = List<Voice>()
pub var has_clicks = false

// How far along the sounding bar the music is, from 0 to 1.
pub var progress = 0.0

// The first is sounding, and the rest have been queued after it.
var passes = List<Pass>()
var ringing = List<SungNote>()
var opened_at = Clock.monotonic()

// When the bars that have been queued will end, on the audio clock.
var queued_until = 0.0

// This is none while a bar that has been deleted is finishing.
pub live sounding_bar: Int? = if @passes.first() is some(pass) {
  order.lineup.position_of(pass.bar)
} else {
  none
}

pub fn toggle(wanted: Mode) {
  if @mode == wanted { return stop() }
  Speakers.wake()
  switch_to(wanted)
}

pub fn toggle_voice(voice: Voice) {
  if @muted.has(voice) { @muted.retain(other => other != voice) } else { @muted.push(voice) }
}

pub fn toggle_clicks() { @has_clicks = not @has_clicks }

fn stop() {
  Speakers.silence()
  switch_to(:stopped)
}

fn switch_to(wanted: Mode) {
  @mode = wanted
  @passes = []
  @ringing = []
  @queued_until = 0.0
}

fn now() -> F64 { F64((Clock.monotonic() - @opened_at).ms()) / 1000.0 }

// A run of keys can keep every timer waiting, so each change to the song also tops up the queue.
task perform {
  run while @mode != :stopped
  restart on @mode, library.song

  loop {
    queue_ahead()
    if is_over() { break }
    await sleep(top_up_interval)
  }

  stop()
}

fn queue_ahead() {
  // The clocks are read once, so that this ends even if a bar takes longer to queue than to sing.
  (audio_time, page_time) = (Speakers.time(), now())
  while is_due(audio_time, page_time) { queue_pass(next_bar() else return) }
}

// If the speakers are very late, it's the playhead that needs the next bar first.
fn is_due(audio_time: F64, page_time: F64) -> Bool {
  last = @passes.last() else return true
  @queued_until < audio_time + lookahead or last.end() < page_time + latency
}

fn next_bar() -> Int? {
  if @mode != :whole_song { return workspace.cursor.bar }
  next = if @passes.last() is some(last) { order.lineup.position_after(last.bar) } else { 0 }
  if next < workspace.score.size { next } else { none }
}

fn is_over() -> Bool {
  last = @passes.last() else return false
  is_heard = Speakers.time() >= @queued_until or now() + latency >= last.end() + longest_lead
  next_bar() is none and now() >= last.end() and is_heard
}

fn queue_pass(bar: Int) {
  // After a long pause, as when the device has slept, go on from now rather than catch up.
  start = if @passes.last() is some(last) { max(last.end(), now()) } else { now() + latency }
  (span, length): (Span, F64) = if @mode == :one_figure {
    (pick.figure.span, play_figure())
  } else {
    (whole_bar, play_bar(bar))
  }

  if @passes.is_empty() { @progress = span.start().to_float() }
  @passes.push(Pass { bar: order.lineup.id_at(bar), span, start, length })
}

// Returns how many seconds the bar lasts.
fn play_bar(index: Int) -> F64 {
  tempo = library.song.tempo
  is_alone = @mode == :one_bar
  bars = workspace.score[index..if is_alone { index + 1 } else { workspace.score.size }]
  turn = turn_for(bars, library.song.key, tempo, @muted, @ringing)
  clicks: List<F64> = if @has_clicks { click_times(bars[0], tempo) } else { [] }
  seconds = seconds_in(bars[0], tempo)
  queue(turn.notes, clicks, seconds, turn.cuts_off)
  @ringing = turn.ringing
  seconds
}

// Returns how many seconds the picked figure lasts.
fn play_figure() -> F64 {
  tempo = library.song.tempo
  round = round_of(workspace.bar, pick.figure, library.song.key, tempo, @muted)
  clicks: List<F64> = if @has_clicks { figure_clicks(pick.figure, tempo) } else { [] }
  queue(round.notes, clicks, round.seconds, false)
  round.seconds
}

fn queue(notes: [SungNote], clicks: [F64], seconds: F64, cuts_off: Bool) {
  start = next_bar_line()
  Speakers.queue_bar(notes, clicks, start, cuts_off)
  @queued_until = start + seconds
}

// Returns when the next bar should begin, on the audio clock.
fn next_bar_line() -> F64 {
  time = Speakers.time()
  if time < @queued_until { min(@queued_until, time + longest_lead) } else { time + latency }
}

task move_playhead {
  run while @mode != :stopped

  loop {
    _ = await Window.next_frame()
    while @passes.get(1) is some(next) and next.start <= now() { _ = @passes.remove(0) }
    if @passes.first() is some(pass) {
      heard = ((now() - pass.start) / pass.length).clamp(0.0, 1.0)
      @progress = pass.span.start().to_float() + heard * pass.span.length().to_float()
    }
  }
}

task stop_for_another_song {
  restart on library.song_id

  stop()
}
