// Dots a note. That moves just one moment in its line, at which it ends and the next one begins.
import ./edits { Refusal }
import ./fraction { BarTime }
import ./layout { cells_of }
import ./part { Line, Parts, max_weight, part_at, weights }
import ./span { Span, whole_bar }

// Returns the line's beats with the note at `path` dotted.
pub fn dot(line: Line, path: [Int]) -> Parts fails Refusal {
  if part_at(line.beats, path) is none { fail Refusal.no_such_part }
  cells = cells_of(line)
  at = cells.find_where(cell => cell.path == path) else fail Refusal.not_a_note
  note = cells[at]
  if note.sound is not :note(_) { fail Refusal.not_a_note }
  next = cells.get(at + 1) else fail Refusal.ends_bar
  if next.sound is :tie { fail Refusal.is_tied }

  // Editing inside one beat never shifts a note outside it.
  if path.size > 1 and next.path[0] != path[0] and next.sound is :note(_) {
    fail Refusal.shifts_next_beat
  }

  if new_length(next.span, note.span) <= 0 {
    fail if next.sound is :rest { Refusal.rest_too_short } else { Refusal.note_too_short }
  }

  reweigh(line.beats, whole_bar, note.span)
}

// How long a span is once `note` is dotted, with each of its ticks cut into `2 * note.ticks`.
fn new_length(span: Span, note: Span) -> Int {
  new_tick(span.end(), note) - new_tick(span.start(), note)
}

fn new_tick(time: BarTime, note: Span) -> Int {
  if time.equals(note.end()) {
    (3 * note.to - note.from) * time.bottom
  } else {
    2 * note.ticks * time.top
  }
}

// `span` is the time that the parts have before the dot.
fn reweigh(parts: Parts, span: Span, note: Span) -> Parts fails Refusal {
  shares = span.divide(weights(parts))
  has_new_lengths = shares.any(it => it.start().equals(note.end()) or it.end().equals(note.end()))
  new_weights = if has_new_lengths {
    smallest_weights(shares.map(share => new_length(share, note))) else fail Refusal.too_heavy
  } else {
    weights(parts)
  }

  var reweighed = parts
  for at, share in shares {
    reweighed[at].weight = new_weights[at]
    if parts[at].body is :group(inner) { reweighed[at].body = :group(reweigh(inner, share, note)) }
  }

  reweighed
}

// The first weight settles all the others, so this tries each in turn.
fn smallest_weights(lengths: [Int]) -> List<Int>? {
  if lengths.any(length => length <= 0) { return none }
  for first in 1..=max_weight {
    found = lengths.map(length => length * first / lengths[0])
    are_whole = lengths.all(length => length * first % lengths[0] == 0)
    if are_whole and found.all(weight => weight <= max_weight) { return found }
  }

  none
}
