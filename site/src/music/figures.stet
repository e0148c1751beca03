// Cuts a bar into figures, which are runs of whole steps that are each counted on their own.
part specs/figures, proofs/figures

import ./entries { Entry }
import ./fraction { BarTime, Fraction, is_less, is_same, order_is_linear }
import ./pulse { Pulses, fewest_pulses, fits_all, is_on_pulse }
import ./score { Lane, Onset, ScoredBar, counts_everyone, follows_ties, is_the_pulse, score_of }
import ./singing { Interval, Tone, covers, is_release, sings }
import ./solfa { Pitch }
import ./song { Bar, Steps, max_steps }
import ./span { Span }

// A bar with no more pulses than this is easy enough to count whole.
const most_uncut_pulses = 8

// A span whose ticks are its bar's steps.
pub type StepSpan = Span where it.ticks <= max_steps

// `pulses` is none if the figure would need more than `pulse.max_pulses`.
pub data Figure { span: StepSpan, pulses: Pulses? }

pub fn figures_of(bar: ScoredBar) -> List<Figure> {
  claim fill_the_bar(result, bar.steps)
  claim if is_scored(bar) {
    every figure in result { has_its_count(figure, bar.lanes) }
  }

  claim if is_scored(bar) and (result.size > 1 or bar.pulses is none) {
    are_cut_by_the_rule(result, bar)
  }

  // Cutting never makes a bar harder to count, and an easy one is left alone.
  claim if bar.pulses is some(pulses) {
    (pulses > 8 or result.size == 1)
      and every figure in result { figure.pulses is some(count) and count <= pulses }
  }

  claim never panics

  whole = Figure { span: Span { from: 0, to: bar.steps, ticks: bar.steps }, pulses: bar.pulses }
  proof if is_scored(bar) { whole_bar_is_counted(bar, whole) }
  limit = bar.pulses else return cut_up(bar)
  if limit <= most_uncut_pulses { return [whole] }
  figures = cut_up(bar)
  if figures.all(it => it.pulses is some(pulses) and pulses <= limit) { figures } else { [whole] }
}

// Returns the figure that holds a step, counting from 0, or else the last.
pub fn figure_with(figures: [Figure], step: Int) -> Figure {
  require not figures.is_empty()

  figures.first_where(figure => step < figure.span.to) else figures[figures.size - 1]
}

fn cut_up(bar: ScoredBar) -> List<Figure> {
  claim if is_scored(bar) { are_cut_by_the_rule(result, bar) }
  claim fill_the_bar(result, bar.steps)
  claim if is_scored(bar) {
    every figure in result { has_its_count(figure, bar.lanes) }
  }

  unbroken = bar.lanes.flat_map(lane => beats_off_the_steps(lane, bar.steps))
  proof if is_scored(bar) {
    prove every beat: Span {
      unbroken.has(beat) == any lane in bar.lanes { is_beat_off_the_steps(beat, lane, bar.steps) }
    }
  }

  var figures = List<Figure>(), from = 0
  for to in 1..=bar.steps {
    invariant from < to
      and if from == 0 {
        figures.is_empty()
      } else {
        figures.size > 0 and figures[0].span.from == 0 and figures[figures.size - 1].span.to == from
      }

    invariant every figure in figures { figure.span.to < to }
    invariant every step in 1..to {
      (any figure in figures { figure.span.to == step })
        == not any beat in unbroken { is_inside(step, bar.steps, beat) }
    }

    invariant if to > bar.steps { from == bar.steps }

    line = Fraction(to, bar.steps)
    if unbroken.any(beat => beat.start().is_before(line) and line.is_before(beat.end())) {
      continue
    }

    span = Span { from, to, ticks: bar.steps }
    figures.push(Figure { span, pulses: count_of(span, bar.lanes) })
    from = to
  }

  figures
}

// When each of the voice's notes, taken with its ties, begins and ends.
fn note_edges(lane: Lane) -> List<BarTime> {
  claim if follows_ties(lane) {
    (every time in result { time.top == 0 or is_note_edge(time, lane) }) and every time: Fraction {
      if is_note_edge(time, lane) {
        any edge in result { edge == time }
      }
    }
  }

  lane.tones.flat_map(tone => [tone.interval.from, tone.interval.to])
}

// The whole beats in which, or at whose edges, the voice begins or ends a note between two steps.
fn beats_off_the_steps(lane: Lane, steps: Steps) -> List<Span> {
  claim if follows_ties(lane) {
    every beat: Span { result.has(beat) == is_beat_off_the_steps(beat, lane, steps) }
  }

  off_steps = note_edges(lane).filter(time => time.top * steps % time.bottom != 0)
  proof if follows_ties(lane) {
    prove every time in off_steps { is_note_edge(time, lane) and not is_on_pulse(time, steps) }
  }

  whole_beats(lane).filter(beat => has_any(beat, off_steps))
}

fn whole_beats(lane: Lane) -> List<Span> {
  claim every beat: Span { result.has(beat) == is_whole_beat(beat, lane) }

  lane.cells.filter(cell => cell.path.size == 1).map(cell => cell.span)
    + lane.groups.filter(group => group.path.size == 1).map(group => group.span)
}

fn has_any(beat: Span, times: [BarTime]) -> Bool {
  claim result == any time in times { touches(time, beat) }

  times.any(time => not time.is_before(beat.start()) and not beat.end().is_before(time))
}

fn count_of(span: StepSpan, lanes: [Lane]) -> Pulses? {
  claim if every lane in lanes { follows_ties(lane) } {
    has_its_count(Figure { span, pulses: result }, lanes)
  }

  edges = edges_within(span, lanes)
  shares = edges.map(time => share_at(span, time))
  prove every pulses: Int { fits_all(shares, pulses) == counts_all(pulses, span, edges) }
  fewest_pulses(shares)
}

fn edges_within(span: StepSpan, lanes: [Lane]) -> List<BarTime> {
  claim every time in result { is_within(time, span) }
  claim if every lane in lanes { follows_ties(lane) } {
    every pulses: Int {
      counts_all(pulses, span, result) == counts_the_span(pulses, span, lanes)
    }
  }

  all_edges = lanes.flat_map(note_edges)
  edges = all_edges.filter(time => holds(span, time))
  proof if every lane in lanes { follows_ties(lane) } {
    // A note that's tied over the bar line adds an edge at 0, which is on any count.
    prove every time in all_edges {
      time.top == 0 or any lane in lanes { is_note_edge(time, lane) }
    }

    prove every lane in lanes {
      every time: Fraction {
        if is_note_edge(time, lane) and is_within(time, span) {
          any edge in edges { edge == time }
        }
      }
    }
  }

  edges
}

fn holds(span: StepSpan, time: BarTime) -> Bool {
  not time.is_before(span.start()) and time.is_before(span.end())
}

fn share_at(span: StepSpan, time: BarTime) -> Fraction {
  require not time.is_before(span.start())

  Fraction(time.top * span.ticks - span.from * time.bottom, time.bottom * (span.to - span.from))
}

pub fn Figure.steps(self) -> Steps { @span.to - @span.from }

pub fn Figure.is_whole_bar(self) -> Bool { @steps() == @span.ticks }

// A moment at a cut belongs to the figure that begins there.
pub fn Figure.holds(self, time: BarTime) -> Bool {
  claim result == is_within(time, @span)

  holds(@span, time)
}

// Returns how far through the figure a moment of its bar is, from 0 to 1.
pub fn Figure.share_at(self, time: BarTime) -> Fraction { share_at(@span, time) }

// Returns how much of the figure an interval takes up.
pub fn Figure.share_of(self, interval: Interval) -> Fraction {
  length = interval.length()
  Fraction(length.top * @span.ticks, length.bottom * @steps())
}

// Returns as much of an interval as falls in the figure.
pub fn Figure.clip(self, interval: Interval) -> Interval? {
  claim every time: Fraction {
    (result is some(part) and covers(part, time))
      == (covers(interval, time) and is_within(time, @span))
  }

  claim if result is some(part) {
    not is_less(part.from, @span.start()) and not is_less(@span.end(), part.to)
  }

  proof order_is_linear()
  from = if interval.from.is_before(@span.start()) { @span.start() } else { interval.from }
  to = if @span.end().is_before(interval.to) { @span.end() } else { interval.to }
  if from.is_before(to) { Interval { from, to } } else { none }
}

// Returns as much of each tone as falls in the figure. One that began earlier is held over.
pub fn Figure.tones(self, lane: Lane) -> List<Tone> {
  claim if follows_ties(lane) {
    every pitch: Pitch, time: Fraction {
      (any tone in result { tone.pitch == pitch and covers(tone.interval, time) })
        == (is_within(time, @span) and sings(lane.cells, lane.held_over, pitch, time))
    }
  }

  var tones = List<Tone>()
  for done, tone in lane.tones {
    invariant every pitch: Pitch, time: Fraction {
      (any part in tones { part.pitch == pitch and covers(part.interval, time) })
        == (is_within(time, @span) and any whole in lane.tones[..done] {
          whole.pitch == pitch and covers(whole.interval, time)
        })
    }

    interval = @clip(tone.interval) else continue
    is_held_over = tone.is_held_over or not @holds(tone.interval.from)
    tones.push(Tone { interval, pitch: tone.pitch, is_held_over })
  }

  tones
}

// Returns the pulse on which a tone begins or ends, counting from 1.
pub fn Figure.pulse_at(self, time: BarTime) -> Int? {
  require @holds(time)
  claim never panics
  claim (result is none) == (@pulses is none)
  claim if result is some(count) and @pulses is some(pulses) and is_on_count(time, @span, pulses) {
    1 <= count <= pulses
      and (count - 1) * time.bottom * (@span.to - @span.from)
        == (time.top * @span.ticks - @span.from * time.bottom) * pulses
  }

  share = @share_at(time)
  share.top * (try @pulses) / share.bottom + 1
}

// Returns the starts of `count` equal pieces of the figure.
pub fn Figure.divided_in(self, count: Pulses) -> List<BarTime> {
  List.filled_by(count, i => Fraction(@span.from * count + i * @steps(), @span.ticks * count))
}

pub fn Figure.onsets(self, lane: Lane) -> List<Onset> {
  claim every onset: Onset {
    result.has(onset)
      == (is_within(onset.time, @span) and any cell in lane.cells {
        cell.sound == :note(onset.note) and cell.span.start() == onset.time
      })
  }

  lane.onsets().filter(onset => @holds(onset.time))
}

pub fn Figure.entries(self, bar: ScoredBar) -> List<Entry> {
  bar.entries.filter(entry => @holds(entry.time))
}

// Returns [3, 2] for three against two. It's empty unless two voices fill the figure with evenly
// spaced notes, and neither just subdivides the other's.
pub fn Figure.cross_rhythm(self, lanes: [Lane]) -> List<Int> {
  var counts = List<Int>()
  for lane in lanes {
    shares = @onsets(lane).map(onset => @share_at(onset.time))
    is_even = shares.size.all_below(i => shares[i].equals(Fraction(i, shares.size)))
    if is_even and shares.size > 1 and not counts.has(shares.size) { counts.push(shares.size) }
  }

  counts.filter(count => counts.any(other => count % other != 0 and other % count != 0))
}
