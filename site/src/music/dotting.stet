// Dots a note. That moves just one moment in its line, at which it ends and the next one begins.
part specs/dotting, proofs/dotting

import ./edits { Refusal, keeps_other_beats }
import ./fraction { BarTime, is_same, max_ticks }
import ./layout { Cell, Time, cells_of, has_room, lays_out, share_of, time_due, time_of }
import ./part {
  Line, Part, Parts, depth, greatest_depth, max_weight, part_at, sound_at, sounds_in, sounds_under,
  weights,
}
import ./span { Span, whole_bar }

// This bounds `new_tick`, and leaves room to multiply by a weight.
const max_new_tick = 3 * max_ticks * max_ticks

// Returns the line's beats with the note at `path` dotted.
pub fn dot(line: Line, path: [Int]) -> Parts fails Refusal {
  claim succeeds == can_dot(line, path)
  claim if succeeds { is_dotted(line, result, path) }
  claim if succeeds {
    sounds_in(result) == sounds_in(line.beats)
      and greatest_depth(result, 0) == greatest_depth(line.beats, 0)
  }

  claim if succeeds and not ends_its_beat(line.beats, path) {
    keeps_other_beats(line.beats, result, path, :dot)
  }

  cells = cells_of(line)
  at = cells.find_where(cell => cell.path == path) else {
    fail if part_at(line.beats, path) is none { Refusal.no_such_part } else { Refusal.not_a_note }
  }

  prove every other in 0..cells.size { other == at or cells[other].path != path } by {
    if other > at { layout.cells_are_in_order(cells, at, other) }
  }

  note = cells[at]
  if note.sound is not :note(_) { fail Refusal.not_a_note }
  next = cells.get(at + 1) else fail Refusal.ends_bar
  if next.sound is :tie { fail Refusal.is_tied }

  // Editing inside one beat never shifts a note outside it.
  if path.size > 1 and next.path[0] != path[0] and next.sound is :note(_) {
    fail Refusal.shifts_next_beat
  }

  if new_length(next.span, note.span) <= 0 {
    fail if next.sound is :rest { Refusal.rest_too_short } else { Refusal.note_too_short }
  }

  beats = reweigh(line.beats, whole_bar, note.span)
  proof sounds_stay(line.beats, beats, time_of(whole_bar), note.span)
  proof if not ends_its_beat(line.beats, path) {
    other_beats_stay(line.beats, beats, note.span, path)
  }

  beats
}

// How long a span is once `note` is dotted, with each of its ticks cut into `2 * note.ticks`.
fn new_length(span: Span, note: Span) -> Int {
  claim result == dotted_length(time_of(span), note) and result <= max_new_tick

  new_tick(span.end(), note) - new_tick(span.start(), note)
}

fn new_tick(time: BarTime, note: Span) -> Int {
  claim result == dotted_tick(time.top, time.bottom, note) and 0 <= result <= max_new_tick

  if time.equals(note.end()) {
    (3 * note.to - note.from) * time.bottom
  } else {
    2 * note.ticks * time.top
  }
}

// `span` is the time that the parts have before the dot.
fn reweigh(parts: Parts, span: Span, note: Span) -> Parts fails Refusal {
  proved require has_room(span, depth(:group(parts)))
  claim succeeds == can_reweigh(parts, time_of(span), note)
  claim if succeeds { is_reweighed(parts, result, time_of(span), note) }

  shares = span.divide(weights(parts))
  prove span.ticks * weights_of(parts).sum() <= span.ticks * (max_weight * part.max_parts) by {
    prove weights(parts) == weights_of(parts)
    prove weights_of(parts).sum() <= max_weight * part.max_parts
  }

  prove every at, share in shares { time_of(share) == share_at(parts, time_of(span), at) }
  is_retimed = shares.any(it => it.start().equals(note.end()) or it.end().equals(note.end()))
  prove is_retimed == has_new_lengths(parts, time_of(span), note)
  new_weights = if is_retimed {
    lengths = shares.map(share => new_length(share, note))
    prove lengths == dotted_lengths(parts, time_of(span), note)
    smallest_weights(lengths) else fail Refusal.too_heavy
  } else {
    weights(parts)
  }

  var reweighed = parts
  for at, share in shares {
    invariant reweighed.size == parts.size
    invariant every i in 0..at { reweighed[i].weight == new_weights[i] }
    invariant every i in 0..parts.size {
      if i < at and parts[i].body is :group(inner) {
        can_reweigh(inner, share_at(parts, time_of(span), i), note)
          and reweighed[i].body is :group(now)
          and is_reweighed(inner, now, share_at(parts, time_of(span), i), note)
      } else {
        reweighed[i].body == parts[i].body
      }
    }

    reweighed[at].weight = new_weights[at]
    :group(inner) = parts[at].body else continue
    prove share.ticks == span.ticks * weights_of(parts).sum()
    prove share.ticks <= span.ticks * max_weight * part.max_parts
    prove depth(:group(inner)) < depth(:group(parts))
    reweighed[at].body = :group(reweigh(inner, share, note))
  }

  prove weights_of(reweighed) == new_weights
  reweighed
}

// The first weight settles all the others, so this tries each in turn.
fn smallest_weights(lengths: [Int]) -> List<Int>? {
  proved require not lengths.is_empty() and lengths.all(length => length <= max_new_tick)
  claim (result is not none) == any first in 1..=max_weight { can_begin_with(first, lengths) }
  claim if result is some(found) { are_smallest(found, lengths) }

  if lengths.any(length => length <= 0) { return none }
  for first in 1..=max_weight {
    invariant every tried in 1..first { not can_begin_with(tried, lengths) }

    found = lengths.map(length => length * first / lengths[0])
    are_whole = lengths.all(length => length * first % lengths[0] == 0)
    if are_whole and found.all(weight => weight <= max_weight) {
      prove every at, length in lengths {
        found[at] * lengths[0] == first * length and 1 <= found[at] <= max_weight
      }

      prove can_begin_with(first, lengths)
      return found
    }
  }

  none
}
