// Where the music is shown to be. All its times are on the page's clock, so it runs ahead of
// speakers that start late. Their clock is in speaker_queue.stet.
import ./music/figures { Figure }
import ./music/lineup { BarId }
import ./music/span { Span }
import ./order
import ./speaker_queue { latency, longest_lead }

// It's in seconds since the page was opened.
pub type PageTime = distinct F64

fn PageTime.plus(self, seconds: F64) -> PageTime { self + PageTime(seconds) }

// One time through a bar. `span` is the part of it that's played.
pub data Pass { bar: BarId, span: Span, start: PageTime, seconds: F64 }

fn Pass.end(self) -> PageTime { @start.plus(@seconds) }

var opened_at = Clock.monotonic()

// The first is sounding, and the rest are to follow it.
var passes = List<Pass>()

// How far along the sounding bar the music is, from 0 to 1.
pub var progress = 0.0

// This is none while a bar that has been deleted is finishing.
pub live sounding_bar: Int? = if @passes.first() is some(pass) {
  order.lineup.position_of(pass.bar)
} else {
  none
}

// Which of a bar's figures is sounding, if any is.
pub fn figure_in(bar: Int, figures: [Figure]) -> Figure? {
  if @sounding_bar != bar { return none }
  figures.last_where(figure => figure.span.start().to_float() <= @progress)
}

pub fn now() -> PageTime {
  PageTime(F64((Clock.monotonic() - @opened_at).ms()) / 1000.0)
}

pub fn last_bar() -> BarId? { @passes.last()?.bar }

// The playhead looks `latency` ahead, since no bar can begin sooner than that after it's asked for.
fn horizon(time: PageTime) -> PageTime { time.plus(latency) }

pub fn needs_more(time: PageTime) -> Bool {
  last = @passes.last() else return true
  last.end() < horizon(time)
}

pub fn has_finished() -> Bool { @passes.last() is some(last) and now() >= last.end() }

// A lead counts from the horizon. By now even the latest speakers would have finished.
pub fn is_too_far_ahead() -> Bool {
  @passes.last() is some(last) and horizon(now()) >= last.end().plus(longest_lead)
}

// After a long pause, as when the device has slept, this goes on from now rather than catch up.
pub fn next_start() -> PageTime {
  if @passes.last() is some(last) { max(last.end(), now()) } else { horizon(now()) }
}

pub fn add(pass: Pass) {
  if @passes.is_empty() { @progress = pass.span.start().to_float() }
  @passes.push(pass)
}

pub fn advance() {
  while @passes.get(1) is some(next) and next.start <= now() { _ = @passes.remove(0) }
  pass = @passes.first() else return
  heard = (F64(now() - pass.start) / pass.seconds).clamp(0.0, 1.0)
  @progress = pass.span.start().to_float() + heard * pass.span.length().to_float()
}

pub fn clear() { @passes = [] }
