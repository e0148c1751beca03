// Spells out what a dot does to a line's times and weights. `note` is the dotted note's old span.
import ./layout { Time, share_of, time_due, time_of }
import ./part { Part, max_weight }
import ./span { Span, whole_bar }

pub spec fn is_end_of(note: Span, tick: Int, ticks: Int) -> Bool {
  tick * note.ticks == note.to * ticks
}

// The moment at which the note ended comes later by half of its length, and no other moves.
pub spec fn dotted_time(time: Time, note: Span) -> Time {
  Time {
    from: dotted_tick(time.from, time.ticks, note),
    to: dotted_tick(time.to, time.ticks, note),
    ticks: 2 * note.ticks * time.ticks,
  }
}

pub spec fn dotted_tick(tick: Int, ticks: Int, note: Span) -> Int {
  if is_end_of(note, tick, ticks) {
    (2 * note.to + (note.to - note.from)) * ticks
  } else {
    2 * note.ticks * tick
  }
}

pub spec fn dotted_length(time: Time, note: Span) -> Int {
  dotted_time(time, note).to - dotted_time(time, note).from
}

pub spec fn share_at(parts: [Part], time: Time, at: Int) -> Time {
  share_of(time, parts.map(part => Int(part.weight)), at)
}

pub spec fn ends_its_beat(beats: [Part], path: [Int]) -> Bool {
  if path.is_empty() or not 0 <= path[0] < beats.size { return false }
  (own, beat) =
    (time_due(beats, time_of(whole_bar), path), share_at(beats, time_of(whole_bar), path[0]))
  own.to * beat.ticks == beat.to * own.ticks
}

pub spec fn has_new_lengths(parts: [Part], time: Time, note: Span) -> Bool {
  any at in 0..parts.size {
    share = share_at(parts, time, at)
    is_end_of(note, share.from, share.ticks) or is_end_of(note, share.to, share.ticks)
  }
}

pub spec fn dotted_lengths(parts: [Part], time: Time, note: Span) -> [Int] {
  range_list(0, parts.size).map(at => dotted_length(share_at(parts, time, at), note))
}

// Weights within the limit give these lengths, if the first of them is `first`.
pub spec fn can_begin_with(first: Int, lengths: [Int]) -> Bool {
  1 <= first <= max_weight and every length in lengths {
    length > 0 and any weight in 1..=max_weight { weight * lengths[0] == first * length }
  }
}

pub spec fn can_reweigh(parts: [Part], time: Time, note: Span) -> Bool {
  (if has_new_lengths(parts, time, note) {
    any first in 1..=max_weight { can_begin_with(first, dotted_lengths(parts, time, note)) }
  })
    and every at in 0..parts.size {
      if parts[at].body is :group(inner) { can_reweigh(inner, share_at(parts, time, at), note) }
    }
}
