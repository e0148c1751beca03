// Says when a dot can be made, and what it does to a line's times and weights. Where `note` is a
// Span, it's the time that the dotted note had before.
part of dotting

// `beats` is the line with that note dotted, and the dot was one that could be made.
pub spec fn is_dotted(line: Line, beats: [Part], path: [Int]) -> Bool {
  cells = cells_of(line)
  any at in 0..cells.size - 1 {
    cells[at].path == path
      and can_take_time(cells[at], cells[at + 1])
      and is_reweighed(line.beats, beats, time_of(whole_bar), cells[at].span)
  }
}

pub spec fn can_dot(line: Line, path: [Int]) -> Bool {
  cells = cells_of(line)
  any at in 0..cells.size - 1 {
    cells[at].path == path
      and can_take_time(cells[at], cells[at + 1])
      and can_reweigh(line.beats, time_of(whole_bar), cells[at].span)
  }
}

// A part of a beat can't take time from a note in another.
pub spec fn can_take_time(note: Cell, next: Cell) -> Bool {
  is_free_to_shift = note.path.size == 1 or next.path.first() == note.path.first()
  note.sound is :note(_)
    and (next.sound is :rest or (next.sound is :note(_) and is_free_to_shift))
    and dotted_length(time_of(next.span), note.span) > 0
}

pub spec fn is_end_of(note: Span, tick: Int, ticks: Int) -> Bool {
  tick * note.ticks == note.to * ticks
}

// The moment at which the note ended comes later by half of its length, and no other moves.
pub spec fn dotted_time(time: Time, note: Span) -> Time {
  Time {
    from: dotted_tick(time.from, time.ticks, note),
    to: dotted_tick(time.to, time.ticks, note),
    ticks: 2 * note.ticks * time.ticks,
  }
}

pub spec fn dotted_tick(tick: Int, ticks: Int, note: Span) -> Int {
  if is_end_of(note, tick, ticks) {
    (2 * note.to + (note.to - note.from)) * ticks
  } else {
    2 * note.ticks * tick
  }
}

pub spec fn dotted_length(time: Time, note: Span) -> Int {
  dotted_time(time, note).to - dotted_time(time, note).from
}

pub spec fn are_alike(a: Time, b: Time) -> Bool {
  a.from * b.ticks == b.from * a.ticks and a.to * b.ticks == b.to * a.ticks
}

pub spec fn weights_of(parts: [Part]) -> [Int] { parts.map(part => Int(part.weight)) }

pub spec fn share_at(parts: [Part], time: Time, at: Int) -> Time {
  share_of(time, weights_of(parts), at)
}

pub spec fn ends_its_beat(beats: [Part], path: [Int]) -> Bool {
  if path.is_empty() or not 0 <= path[0] < beats.size { return false }
  (own, beat) =
    (time_due(beats, time_of(whole_bar), path), share_at(beats, time_of(whole_bar), path[0]))
  own.to * beat.ticks == beat.to * own.ticks
}

pub spec fn has_new_lengths(parts: [Part], time: Time, note: Span) -> Bool {
  any at in 0..parts.size {
    share = share_at(parts, time, at)
    is_end_of(note, share.from, share.ticks) or is_end_of(note, share.to, share.ticks)
  }
}

pub spec fn dotted_lengths(parts: [Part], time: Time, note: Span) -> [Int] {
  range_list(0, parts.size).map(at => dotted_length(share_at(parts, time, at), note))
}

// Weights within the limit give these lengths, if the first of them is `first`.
pub spec fn can_begin_with(first: Int, lengths: [Int]) -> Bool {
  1 <= first <= max_weight and every length in lengths {
    length > 0 and any weight in 1..=max_weight { weight * lengths[0] == first * length }
  }
}

pub spec fn can_reweigh(parts: [Part], time: Time, note: Span) -> Bool {
  (if has_new_lengths(parts, time, note) {
    any first in 1..=max_weight { can_begin_with(first, dotted_lengths(parts, time, note)) }
  })
    and every at in 0..parts.size {
      if parts[at].body is :group(inner) { can_reweigh(inner, share_at(parts, time, at), note) }
    }
}

// The weights give the lengths, and no smaller ones do.
pub spec fn are_smallest(weights: [Int], lengths: [Int]) -> Bool {
  weights.size == lengths.size > 0
    and (every at, length in lengths {
      length > 0
        and 1 <= weights[at] <= max_weight
        and weights[at] * lengths[0] == weights[0] * length
    })
    and every first in 1..weights[0] { not can_begin_with(first, lengths) }
}

// Only weights have changed, and only in the divisions whose parts have new lengths.
pub spec fn is_reweighed(before: [Part], after: [Part], time: Time, note: Span) -> Bool {
  after.size == before.size
    and (if has_new_lengths(before, time, note) {
      are_smallest(weights_of(after), dotted_lengths(before, time, note))
    } else {
      weights_of(after) == weights_of(before)
    })
    and every at in 0..before.size {
      match before[at].body {
        :single(_) => after[at].body == before[at].body
        :group(inner) => after[at].body is :group(now)
          and is_reweighed(inner, now, share_at(before, time, at), note)
      }
    }
}

pub spec fn is_half_as_long_again(now: Span, was: Span) -> Bool {
  2 * (now.to - now.from) * was.ticks == 3 * (was.to - was.from) * now.ticks
}

// `now` is what cell number `i` should become when number `at` is dotted. The cells fill the bar,
// so the next one begins just where the dotted one ends.
pub spec fn follows_dot(cells: [Cell], at: Int, i: Int, now: Cell) -> Bool {
  was = cells[i]
  now.path == was.path
    and now.sound == was.sound
    and (i == at + 1 or is_same(now.span.start(), was.span.start()))
    and if i == at {
      is_half_as_long_again(now.span, was.span)
    } else {
      is_same(now.span.end(), was.span.end())
    }
}
