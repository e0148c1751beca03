// Works out exactly when each part of an outline begins and ends.
part specs/layout, proofs/layout

import ./fraction { Fraction, is_less, is_same, max_ticks, same_is_transitive }
import ./part {
  Line, Part, Parts, Sound, depth, max_parts, max_weight, sound_at, sound_in, sounds_in, weights,
}
import ./span { Span, whole_bar }

// A note, a rest or a tie, with its place in the outline and its time in the bar.
pub data Cell { path: List<Int>, span: Span, sound: Sound }

// The same for a part that holds others.
pub data Group { path: List<Int>, span: Span, weights: List<Int> }

pub fn cells_of(line: Line) -> List<Cell> {
  claim lays_out(result, line)
  claim never panics except ["deep recursion"]

  place_all(line.beats, whole_bar)
}

fn place_all(parts: Parts, span: Span) -> List<Cell> {
  proved require has_room(span, depth(:group(parts)))
  claim fills(result, span)
  claim every cell in result { is_on_time(cell, parts, span) }
  claim spells(result, parts)

  shares = span.divide(weights(parts))
  var cells = List<Cell>()
  for at, part in parts {
    invariant are_joined(cells) and cells.is_empty() == (at == 0)
    invariant if at > 0 { is_same(end_of(cells), shares[at - 1].end()) }
    invariant sounds_of(cells) == sounds_in(parts[..at])
    invariant every cell in cells { sound_at(parts, cell.path) == cell.sound }
    invariant every path: List<Int> {
      if sound_at(parts, path) is not none and path[0] < at {
        any cell in cells { cell.path == path }
      }
    }

    inner = place(part, at, shares[at])
    proof if at > 0 {
      same_is_transitive(end_of(cells), shares[at].start(), inner[0].span.start())
    }

    prove every cell in inner { sound_at(parts, cell.path) == sound_in(part, cell.path[1..]) }
    cells.append(inner)
  }

  cells
}

// Places the part that's at position `at` among its siblings.
fn place(part: Part, at: Int, span: Span) -> List<Cell> {
  proved require has_room(span, depth(part.body))
  claim fills(result, span)
  claim every cell in result { cell.path.size > 0 and cell.path[0] == at }
  claim every cell in result {
    time_of(cell.span) == match part.body {
      :single(_) => time_of(span)
      :group(parts) => time_due(parts, time_of(span), cell.path[1..])
    }
  }

  claim sounds_of(result) == sounds_in([part])
  claim every cell in result { sound_in(part, cell.path[1..]) == cell.sound }
  claim every path: List<Int> {
    if path.first() == at and sound_in(part, path[1..]) is not none {
      any cell in result { cell.path == path }
    }
  }

  match part.body {
    :single(sound) => [Cell { path: [at], span, sound }]
    :group(parts) => place_all(parts, span).map(cell => Cell { ..cell, path: [at] + cell.path })
  }
}

pub fn groups_of(line: Line) -> List<Group> {
  claim outlines(result, line.beats, whole_bar)
  claim never panics except ["deep recursion"]

  groups_among(line.beats, whole_bar)
}

fn groups_among(parts: Parts, span: Span) -> List<Group> {
  proved require has_room(span, depth(:group(parts)))
  claim outlines(result, parts, span)

  var groups = List<Group>()
  for at, share in span.divide(weights(parts)) {
    invariant every group in groups {
      group.weights == weights_at(parts, group.path)
        and group.weights.size > 0
        and time_of(group.span) == time_due(parts, time_of(span), group.path)
    }

    invariant every path: List<Int> {
      if weights_at(parts, path).size > 0 and path[0] < at {
        any group in groups { group.path == path }
      }
    }

    :group(inner) = parts[at].body else continue
    prove time_of(share) == share_of(time_of(span), parts.map(part => Int(part.weight)), at)
    prove weights(inner) == weights_at(parts, [at])
    groups.push(Group { path: [at], span: share, weights: weights(inner) })
    groups.append(groups_among(inner, share)
      .map(group => Group { ..group, path: [at] + group.path }))
  }

  groups
}
