part of dotting

// A dot makes the note exactly half as long again, and only the next note or rest gives way.
pub proof fn a_dot_is_exact(line: Line, dotted: Line, path: [Int]) {
  require is_dotted(line, dotted.beats, path)
  claim if cells_of(line) returns before and cells_of(dotted) returns after {
    any at in 0..before.size - 1 {
      before[at].path == path
        and can_take_time(before[at], before[at + 1])
        and every i in 0..before.size {
          any now in after { follows_dot(before, at, i, now) }
        }
    }
  }

  if cells_of(line) returns before and cells_of(dotted) returns after {
    prove every at in 0..before.size - 1 {
      if is_reweighed(line.beats, dotted.beats, time_of(whole_bar), before[at].span) {
        every i in 0..before.size {
          any now in after { follows_dot(before, at, i, now) }
        }
      }
    } by {
      prove every i in 0..before.size {
        any now in after { follows_dot(before, at, i, now) }
      } by {
        cell_is_dotted(line, dotted, before, after, at, i)
      }
    }
  }
}

proof fn sounds_stay(before: [Part], after: [Part], time: Time, note: Span) {
  require is_reweighed(before, after, time, note)
  claim sounds_in(after) == sounds_in(before)
  claim greatest_depth(after, 0) == greatest_depth(before, 0)

  prove every at in 0..before.size {
    sounds_under(after[at].body) == sounds_under(before[at].body)
      and depth(after[at].body) == depth(before[at].body)
  } by {
    if before[at].body is :group(inner) and after[at].body is :group(now) {
      sounds_stay(inner, now, share_at(before, time, at), note)
    }
  }
}

proof fn rows_stay(before: [Part], after: [Part], time: Time, note: Span, path: [Int]) {
  require is_reweighed(before, after, time, note)
  decreases path.size
  claim sound_at(after, path) == sound_at(before, path)

  if path.first() is some(at)
      and 0 <= at < before.size
      and before[at].body is :group(inner)
      and after[at].body is :group(now) {
    rows_stay(inner, now, share_at(before, time, at), note, path[1..])
  }
}

spec fn has_length(time: Time) -> Bool { time.from < time.to and time.ticks > 0 }

spec fn is_inside(inner: Time, outer: Time) -> Bool {
  outer.from * inner.ticks <= inner.from * outer.ticks
    and inner.to * outer.ticks <= outer.to * inner.ticks
}

proof fn shares_are_inside(parts: [Part], time: Time, at: Int) {
  require has_length(time) and 0 <= at < parts.size
  claim has_length(share_at(parts, time, at)) and is_inside(share_at(parts, time, at), time)

  shares = weights_of(parts)
  prove 0 <= shares[..at].sum() and shares[..at].sum() + shares[at] <= shares.sum()
}

proof fn times_are_inside(parts: [Part], time: Time, path: [Int]) {
  require has_length(time)
  decreases path.size
  claim has_length(time_due(parts, time, path)) and is_inside(time_due(parts, time, path), time)

  if path.first() is some(at) and 0 <= at < parts.size {
    shares_are_inside(parts, time, at)
    if parts[at].body is :group(inner) {
      times_are_inside(inner, share_at(parts, time, at), path[1..])
    }
  }
}

spec fn is_clear_of(time: Time, note: Span) -> Bool {
  time.to * note.ticks < note.to * time.ticks or note.to * time.ticks < time.from * note.ticks
}

proof fn distant_parts_stay(before: [Part], after: [Part], time: Time, note: Span) {
  require is_reweighed(before, after, time, note) and has_length(time) and is_clear_of(time, note)
  claim identical(after, before)

  prove every at in 0..before.size {
    has_length(share_at(before, time, at)) and is_clear_of(share_at(before, time, at), note)
  } by {
    shares_are_inside(before, time, at)
  }

  prove not has_new_lengths(before, time, note)
  prove every at in 0..before.size { identical(after[at], before[at]) } by {
    if before[at].body is :group(inner) and after[at].body is :group(now) {
      distant_parts_stay(inner, now, share_at(before, time, at), note)
    }
  }
}

// If the note ends before its beat does, the dot gets no further than that beat.
proof fn other_beats_stay(before: [Part], after: [Part], note: Span, path: [Int]) {
  require is_reweighed(before, after, time_of(whole_bar), note)
  require path.size > 0 and 0 <= path[0] < before.size
  require time_of(note) == time_due(before, time_of(whole_bar), path)
    and not ends_its_beat(before, path)
  claim keeps_other_beats(before, after, path, :dot)

  (bar, shares, beat) = (time_of(whole_bar), weights_of(before), path[0])
  own = share_at(before, bar, beat)
  shares_are_inside(before, bar, beat)
  if before[beat].body is :group(inner) { times_are_inside(inner, own, path[1..]) }
  prove own.from * note.ticks < note.to * own.ticks and note.to * own.ticks < own.to * note.ticks
  prove every at in 0..before.size {
    at == beat or is_clear_of(share_at(before, bar, at), note)
  } by {
    prove if at < beat { shares[..at].sum() + shares[at] <= shares[..beat].sum() }
    prove if at > beat { shares[..beat].sum() + shares[beat] <= shares[..at].sum() }
  }

  prove not has_new_lengths(before, bar, note)

  prove every at in 0..before.size { at == beat or identical(after[at], before[at]) } by {
    if at != beat and before[at].body is :group(inner) and after[at].body is :group(now) {
      distant_parts_stay(inner, now, share_at(before, bar, at), note)
    }
  }
}

// Where the first `count` parts end once the note is dotted.
spec fn dotted_edge(parts: [Part], time: Time, note: Span, count: Int) -> Int {
  shares = weights_of(parts)
  dotted_tick(
    time.from * shares.sum() + (time.to - time.from) * shares[..count].sum(),
    time.ticks * shares.sum(),
    note,
  )
}

// The new weights add up in step with the dotted edges, at the first part's rate.
proof fn edges_follow_weights(before: [Part], after: [Part], time: Time, note: Span, count: Int) {
  require is_reweighed(before, after, time, note)
    and has_length(time)
    and 0 <= count <= before.size
    and before.size > 0
  decreases count

  spec first = dotted_length(share_at(before, time, 0), note)
  claim first > 0
  claim weights_of(after)[..count].sum() * first
    == weights_of(after)[0]
      * (dotted_edge(before, time, note, count) - dotted_edge(before, time, note, 0))

  prove dotted_lengths(before, time, note)[0] == first
  if count > 0 {
    edges_follow_weights(before, after, time, note, count - 1)
    length = dotted_length(share_at(before, time, count - 1), note)
    prove dotted_lengths(before, time, note)[count - 1] == length

    // A part lasts from one edge to the next, so the lengths add up as the weights do.
    prove length
      == dotted_edge(before, time, note, count) - dotted_edge(before, time, note, count - 1)
    prove weights_of(after)[count - 1] * first == weights_of(after)[0] * length
  }
}

proof fn ticks_scale(tick: Int, ticks: Int, note: Span, factor: Int) {
  require factor > 0
  claim dotted_tick(tick * factor, ticks * factor, note) == dotted_tick(tick, ticks, note) * factor
}

// So dividing the parent's new time, `now`, by the new weights gives just those edges.
proof fn edges_are_dotted(
  before: [Part],
  after: [Part],
  time: Time,
  now: Time,
  note: Span,
  count: Int,
) {
  require is_reweighed(before, after, time, note)
    and has_length(time)
    and 0 <= count <= before.size
    and before.size > 0
  require are_alike(now, dotted_time(time, note))

  spec (shares, total) = (weights_of(after), weights_of(before).sum())
  claim (now.from * shares.sum() + (now.to - now.from) * shares[..count].sum())
      * (dotted_time(time, note).ticks * total)
    == dotted_edge(before, time, note, count) * (now.ticks * shares.sum())

  whole = dotted_time(time, note)
  edges_follow_weights(before, after, time, note, count)
  edges_follow_weights(before, after, time, note, before.size)
  ticks_scale(time.from, time.ticks, note, total)
  ticks_scale(time.to, time.ticks, note, total)
  prove dotted_edge(before, time, note, 0) == whole.from * total
  prove dotted_edge(before, time, note, before.size) == whole.to * total
  prove shares[..before.size].sum() == shares.sum()
  prove shares[..count].sum() * (whole.to - whole.from) * total
    == shares.sum() * (dotted_edge(before, time, note, count) - whole.from * total)
}

// The same goes at every level, down to the part at `path`.
proof fn times_are_dotted(
  before: Parts,
  after: [Part],
  time: Time,
  now: Time,
  note: Span,
  path: [Int],
) {
  require is_reweighed(before, after, time, note) and has_length(time)
  require are_alike(now, dotted_time(time, note))
  decreases path.size
  claim are_alike(time_due(after, now, path), dotted_time(time_due(before, time, path), note))

  if path.first() is some(at) and 0 <= at < before.size {
    (share, new_share) = (share_at(before, time, at), share_at(after, now, at))
    edges_are_dotted(before, after, time, now, note, at)
    edges_are_dotted(before, after, time, now, note, at + 1)
    shares_are_inside(before, time, at)
    prove weights_of(before)[..at + 1].sum()
      == weights_of(before)[..at].sum() + weights_of(before)[at]
    prove dotted_time(share, note).from == dotted_edge(before, time, note, at)
    prove dotted_time(share, note).to == dotted_edge(before, time, note, at + 1)
    prove are_alike(new_share, dotted_time(share, note))
    if before[at].body is :group(inner) and after[at].body is :group(new_inner) {
      times_are_dotted(inner, new_inner, share, new_share, note, path[1..])
    }
  }
}

proof fn the_note_grows_by_half(note: Span, now: Span) {
  require are_alike(time_of(now), dotted_time(time_of(note), note))
  claim is_half_as_long_again(now, note)

  prove now.from * note.ticks == note.from * now.ticks
}

// Each cell is still there after cell number `at` is dotted, and only those two have new times.
proof fn cell_is_dotted(line: Line, dotted: Line, before: [Cell], after: [Cell], at: Int, i: Int) {
  require lays_out(before, line) and lays_out(after, dotted)
  require 0 <= at < before.size - 1 and 0 <= i < before.size
  require is_reweighed(line.beats, dotted.beats, time_of(whole_bar), before[at].span)
  claim any now in after { follows_dot(before, at, i, now) }

  (was, note, bar) = (before[i], before[at].span, time_of(whole_bar))
  prove is_same(note.end(), before[at + 1].span.start())
  if i < at { layout.cells_are_in_order(before, i, at) }
  if i > at { layout.cells_are_in_order(before, at, i) }
  if i > at + 1 { layout.cells_are_in_order(before, at + 1, i) }
  prove is_end_of(note, was.span.to, was.span.ticks) == (i == at)
  prove is_end_of(note, was.span.from, was.span.ticks) == (i == at + 1)
  prove 0 < note.to < note.ticks
  prove are_alike(bar, dotted_time(bar, note))
  rows_stay(line.beats, dotted.beats, bar, note, was.path)
  times_are_dotted(line.beats, dotted.beats, bar, bar, note, was.path)
  prove any now in after { now.path == was.path }
  prove every now in after {
    if now.path == was.path { follows_dot(before, at, i, now) }
  } by {
    prove are_alike(time_of(now.span), dotted_time(time_of(was.span), note))
    prove is_same(now.span.start(), was.span.start()) or i == at + 1
    prove is_same(now.span.end(), was.span.end()) or i == at
    if i == at { the_note_grows_by_half(note, now.span) }
  }
}
