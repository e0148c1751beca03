// Plays the song a bar at a time, so that a change is heard from the next bar line. A looped figure
// is played as if it were a short bar.
import ./music/performance { SungNote, click_times, figure_clicks, round_of, seconds_in, turn_for }
import ./music/song { Voice }
import ./music/span { Span, whole_bar }
import ./synth { Speakers }
import ./workspace

// Sound is queued this many seconds ahead, so that a late timer doesn't make the music stumble.
const latency = 0.1

// Speakers may start two seconds late, and the playhead then runs ahead of them. It's never let
// further ahead than this, so that a song still ends if they don't start at all.
const longest_lead = 2.0 + 3.0 * latency

pub type Mode = stopped | whole_song | one_bar | one_figure

// `span` is the part of the bar that's played. `start` and `length` are in seconds, on the clock
// that `now` reads.
data Pass { bar: Int, span: Span, start: F64, length: F64 }

pub var mode = Mode.stopped
pub var muted = List<Voice>()
pub var has_clicks = false

// How far along the sounding bar the music is, from 0 to 1.
pub var progress = 0.0

var pass: Pass? = none
var opened_at = Clock.monotonic()

// When the bars that have been queued will end, on the audio clock.
var queued_until = 0.0

pub live sounding_bar = @pass?.bar

pub fn toggle(wanted: Mode) {
  if @mode == wanted { return stop() }
  Speakers.wake()
  @mode = wanted
}

pub fn toggle_voice(voice: Voice) {
  if @muted.has(voice) { @muted.retain(other => other != voice) } else { @muted.push(voice) }
}

pub fn toggle_clicks() { @has_clicks = not @has_clicks }

fn stop() {
  Speakers.silence()
  @mode = :stopped
  @pass = none
}

fn now() -> F64 { F64((Clock.monotonic() - @opened_at).ms()) / 1000.0 }

fn sleep_until(time: F64) {
  await sleep(Duration.from_ms(((time - now()) * 1000.0).to_int_clamped(0, Int.max_value())))
}

task perform {
  run while @mode != :stopped
  restart on @mode

  @queued_until = 0.0
  var played = 0, start = now(), ringing = List<SungNote>()
  loop {
    bar = if @mode == :whole_song { played } else { workspace.cursor.bar }
    if bar >= workspace.score.size { break }
    (span, length): (Span, F64) = if @mode == :one_figure {
      (workspace.figure.span, play_figure())
    } else {
      (whole_bar, play_bar(bar, edit ringing))
    }

    @pass = Pass { bar, span, start, length }
    @progress = span.start().to_float()
    played += 1
    await sleep_until(start + length)

    // After a long pause, as when the device has slept, go on from now rather than catch up.
    start = max(start + length, now() - latency)
  }

  await sleep_until(start + latency)
  while Speakers.time() < @queued_until and now() < start + longest_lead { await sleep(50ms) }

  stop()
}

// Returns how many seconds the bar lasts.
fn play_bar(index: Int, edit ringing: List<SungNote>) -> F64 {
  tempo = workspace.song.tempo
  is_alone = @mode == :one_bar
  bars = workspace.score[index..if is_alone { index + 1 } else { workspace.score.size }]
  turn = turn_for(bars, workspace.song.key, tempo, @muted, ringing)
  clicks: List<F64> = if @has_clicks { click_times(bars[0], tempo) } else { [] }
  seconds = seconds_in(bars[0], tempo)
  queue(turn.notes, clicks, seconds, turn.cuts_off)
  ringing = turn.ringing
  seconds
}

// Returns how many seconds the picked figure lasts.
fn play_figure() -> F64 {
  tempo = workspace.song.tempo
  round = round_of(workspace.bar, workspace.figure, workspace.song.key, tempo, @muted)
  clicks: List<F64> = if @has_clicks { figure_clicks(workspace.figure, tempo) } else { [] }
  queue(round.notes, clicks, round.seconds, false)
  round.seconds
}

fn queue(notes: [SungNote], clicks: [F64], seconds: F64, cuts_off: Bool) {
  start = next_bar_line()
  Speakers.queue_bar(notes, clicks, start, cuts_off)
  @queued_until = start + seconds
}

// Returns when the next bar should begin, on the audio clock.
fn next_bar_line() -> F64 {
  time = Speakers.time()
  if time < @queued_until { min(@queued_until, time + longest_lead) } else { time + latency }
}

task move_playhead {
  run while @mode != :stopped

  loop {
    _ = await Window.next_frame()
    if @pass is some(pass) {
      heard = ((now() - latency - pass.start) / pass.length).clamp(0.0, 1.0)
      @progress = pass.span.start().to_float() + heard * pass.span.length().to_float()
    }
  }
}

task stop_for_another_song {
  restart on workspace.song_id

  stop()
}
