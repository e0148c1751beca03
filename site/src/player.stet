// Plays the song a bar at a time, so that a change is soon heard. A looped figure is played as if
// it were a short bar. Each bar goes to the speakers' queue and to the playhead, which each keep
// their own clock.
import ./library
import ./music/performance { SungNote, click_times, figure_clicks, round_of, seconds_in, turn_for }
import ./music/song { Voice }
import ./music/span { Span, whole_bar }
import ./order
import ./pick
import ./playhead { Pass }
import ./speaker_queue
import ./synth { Speakers }
import ./workspace

const top_up_interval = 50ms

pub type Mode = stopped | whole_song | one_bar | one_figure

// What's to be heard of one bar. `ringing` is what will be left of its tied notes as it ends.
data Passage {
  span: Span,
  seconds: F64,
  notes: List<SungNote>,
  clicks: List<F64>,
  cuts_off: Bool = false,
  ringing: List<SungNote> = [],
}

pub var mode = Mode.stopped
pub var muted = List<Voice>()
pub var has_clicks = false

var ringing = List<SungNote>()

pub fn toggle(wanted: Mode) {
  if @mode == wanted { return stop() }
  Speakers.wake()
  switch_to(wanted)
}

pub fn toggle_voice(voice: Voice) {
  if @muted.has(voice) { @muted.retain(other => other != voice) } else { @muted.push(voice) }
}

pub fn toggle_clicks() { @has_clicks = not @has_clicks }

fn stop() {
  Speakers.silence()
  switch_to(:stopped)
}

fn switch_to(wanted: Mode) {
  @mode = wanted
  @ringing = []
  playhead.clear()
  speaker_queue.clear()
}

// A run of keys can keep every timer waiting, so each change to the song also tops up the queue.
task perform {
  run while @mode != :stopped
  restart on @mode, library.song

  loop {
    top_up()
    if is_over() { break }
    await sleep(top_up_interval)
  }

  stop()
}

fn top_up() {
  // The clocks are read once, so that this ends even if a bar takes longer to queue than to sing.
  (audio_time, page_time) = (speaker_queue.now(), playhead.now())

  // If the speakers are very late, it's the playhead that needs the next bar first.
  while speaker_queue.needs_more(audio_time) or playhead.needs_more(page_time) {
    queue_bar(next_bar() else return)
  }
}

fn next_bar() -> Int? {
  if @mode != :whole_song { return workspace.cursor.bar }
  next = if playhead.last_bar() is some(last) { order.lineup.position_after(last) } else { 0 }
  if next < workspace.score.size { next } else { none }
}

fn is_over() -> Bool {
  playhead.has_finished()
    and next_bar() is none
    and (speaker_queue.is_all_heard() or playhead.is_too_far_ahead())
}

fn queue_bar(index: Int) {
  start = playhead.next_start()
  passage = if @mode == :one_figure { figure_passage() } else { bar_passage(index) }
  speaker_queue.hand_over(passage.notes, passage.clicks, passage.seconds, passage.cuts_off)
  @ringing = passage.ringing
  playhead.add(Pass {
    bar: order.lineup.id_at(index),
    span: passage.span,
    start,
    seconds: passage.seconds,
  })
}

fn bar_passage(index: Int) -> Passage {
  tempo = library.song.tempo
  is_alone = @mode == :one_bar
  bars = workspace.score[index..if is_alone { index + 1 } else { workspace.score.size }]
  turn = turn_for(bars, library.song.key, tempo, @muted, @ringing)
  Passage {
    span: whole_bar,
    seconds: seconds_in(bars[0], tempo),
    notes: turn.notes,
    clicks: if @has_clicks { click_times(bars[0], tempo) } else { [] },
    cuts_off: turn.cuts_off,
    ringing: turn.ringing,
  }
}

fn figure_passage() -> Passage {
  tempo = library.song.tempo
  round = round_of(workspace.bar, pick.figure, library.song.key, tempo, @muted)
  Passage {
    span: pick.figure.span,
    seconds: round.seconds,
    notes: round.notes,
    clicks: if @has_clicks { figure_clicks(pick.figure, tempo) } else { [] },
  }
}

task move_playhead {
  run while @mode != :stopped

  loop {
    _ = await Window.next_frame()
    playhead.advance()
  }
}

task stop_for_another_song {
  restart on library.song_id

  stop()
}
