// Cuts a bar into figures, which are runs of whole steps that are each counted on their own.
import ./entries { Entry }
import ./fraction { BarTime, Fraction }
import ./pulse { Pulses, fewest_pulses }
import ./score { Lane, Onset, ScoredBar }
import ./singing { Interval, Tone }
import ./song { Steps, max_steps }
import ./span { Span }

// A bar with no more pulses than this is easy enough to count whole.
const most_uncut_pulses = 8

// A span whose ticks are its bar's steps.
pub type StepSpan = Span where it.ticks <= max_steps

// `pulses` is none if the figure would need more than `pulse.max_pulses`.
pub data Figure { span: StepSpan, pulses: Pulses? }

pub fn figures_of(bar: ScoredBar) -> List<Figure> {
  whole = Figure { span: Span { from: 0, to: bar.steps, ticks: bar.steps }, pulses: bar.pulses }
  limit = bar.pulses else return cut_up(bar)
  if limit <= most_uncut_pulses { return [whole] }
  figures = cut_up(bar)
  if figures.all(it => it.pulses is some(pulses) and pulses <= limit) { figures } else { [whole] }
}

// Returns the figure that holds a step, counting from 0, or else the last.
pub fn figure_with(figures: [Figure], step: Int) -> Figure {
  require not figures.is_empty()

  figures.first_where(figure => step < figure.span.to) else figures[figures.size - 1]
}

fn cut_up(bar: ScoredBar) -> List<Figure> {
  edges = bar.lanes.flat_map(note_edges)
  unbroken = bar.lanes.flat_map(lane => beats_off_the_steps(lane, bar.steps))
  var figures = List<Figure>(), from = 0
  for to in 1..=bar.steps {
    line = Fraction(to, bar.steps)
    if unbroken.any(beat => beat.start().is_before(line) and line.is_before(beat.end())) {
      continue
    }

    span = Span { from, to, ticks: bar.steps }
    figures.push(Figure { span, pulses: count_of(span, edges) })
    from = to
  }

  figures
}

// When each of the voice's notes, taken with its ties, begins and ends.
fn note_edges(lane: Lane) -> List<BarTime> {
  lane.tones.flat_map(tone => [tone.interval.from, tone.interval.to])
}

// The whole beats in which, or at whose edges, the voice begins or ends a note between two steps.
fn beats_off_the_steps(lane: Lane, steps: Steps) -> List<Span> {
  off_steps = note_edges(lane).filter(time => time.top * steps % time.bottom != 0)
  beats = lane.cells.filter(cell => cell.path.size == 1).map(cell => cell.span)
    + lane.groups.filter(group => group.path.size == 1).map(group => group.span)
  beats.filter(beat => {
    off_steps.any(time => not time.is_before(beat.start()) and not beat.end().is_before(time))
  })
}

fn count_of(span: StepSpan, edges: [BarTime]) -> Pulses? {
  fewest_pulses(edges.filter(time => holds(span, time)).map(time => share_at(span, time)))
}

fn holds(span: StepSpan, time: BarTime) -> Bool {
  not time.is_before(span.start()) and time.is_before(span.end())
}

fn share_at(span: StepSpan, time: BarTime) -> Fraction {
  require not time.is_before(span.start())

  Fraction(time.top * span.ticks - span.from * time.bottom, time.bottom * (span.to - span.from))
}

pub fn Figure.steps(self) -> Steps { @span.to - @span.from }

pub fn Figure.is_whole_bar(self) -> Bool { @steps() == @span.ticks }

// A moment at a cut belongs to the figure that begins there.
pub fn Figure.holds(self, time: BarTime) -> Bool { holds(@span, time) }

// Returns how far through the figure a moment of its bar is, from 0 to 1.
pub fn Figure.share_at(self, time: BarTime) -> Fraction { share_at(@span, time) }

// Returns how much of the figure an interval takes up.
pub fn Figure.share_of(self, interval: Interval) -> Fraction {
  length = interval.length()
  Fraction(length.top * @span.ticks, length.bottom * @steps())
}

// Returns as much of an interval as falls in the figure.
pub fn Figure.clip(self, interval: Interval) -> Interval? {
  from = if interval.from.is_before(@span.start()) { @span.start() } else { interval.from }
  to = if @span.end().is_before(interval.to) { @span.end() } else { interval.to }
  if from.is_before(to) { Interval { from, to } } else { none }
}

// Returns as much of each tone as falls in the figure. One that began earlier is held over.
pub fn Figure.tones(self, lane: Lane) -> List<Tone> {
  lane.tones.filter_map(tone => Tone {
    interval: try @clip(tone.interval),
    pitch: tone.pitch,
    is_held_over: tone.is_held_over or not @holds(tone.interval.from),
  })
}

// Returns the pulse on which a tone begins or ends, counting from 1.
pub fn Figure.pulse_at(self, time: BarTime) -> Int? {
  share = @share_at(time)
  share.top * (try @pulses) / share.bottom + 1
}

// Returns the starts of `count` equal pieces of the figure.
pub fn Figure.divided_in(self, count: Pulses) -> List<BarTime> {
  List.filled_by(count, i => Fraction(@span.from * count + i * @steps(), @span.ticks * count))
}

pub fn Figure.onsets(self, lane: Lane) -> List<Onset> {
  lane.onsets().filter(onset => @holds(onset.time))
}

pub fn Figure.entries(self, bar: ScoredBar) -> List<Entry> {
  bar.entries.filter(entry => @holds(entry.time))
}

// Returns [3, 2] for three against two. It's empty unless two voices fill the figure with evenly
// spaced notes, and neither just subdivides the other's.
pub fn Figure.cross_rhythm(self, lanes: [Lane]) -> List<Int> {
  var counts = List<Int>()
  for lane in lanes {
    shares = @onsets(lane).map(onset => @share_at(onset.time))
    is_even = shares.size.all_below(i => shares[i].equals(Fraction(i, shares.size)))
    if is_even and shares.size > 1 and not counts.has(shares.size) { counts.push(shares.size) }
  }

  counts.filter(count => counts.any(other => count % other != 0 and other % count != 0))
}
