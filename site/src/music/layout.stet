// Works out exactly when each part of an outline begins and ends.
import ./fraction { Fraction, is_less, is_same, max_ticks, same_is_transitive }
import ./part {
  Line, Part, Parts, Sound, depth, max_parts, max_weight, sound_at, sound_in, sounds_in, weights,
}
import ./span { Span, whole_bar }

// A note, a rest or a tie, with its place in the outline and its time in the bar.
pub data Cell { path: List<Int>, span: Span, sound: Sound }

// The same for a part that holds others.
pub data Group { path: List<Int>, span: Span, weights: List<Int> }

// The cells run from the span's start to its end, with no gap and no overlap.
pub spec fn fills(cells: [Cell], span: Span) -> Bool {
  cells.size > 0
    and is_same(cells[0].span.start(), span.start())
    and is_same(end_of(cells), span.end())
    and are_joined(cells)
}

pub spec fn end_of(cells: [Cell]) -> Fraction {
  require cells.size > 0

  cells[cells.size - 1].span.end()
}

pub spec fn are_joined(cells: [Cell]) -> Bool {
  every i in 1..cells.size { is_same(cells[i - 1].span.end(), cells[i].span.start()) }
}

// A span's from, to and ticks, with no limit on their size.
pub spec data Time { from: Int, to: Int, ticks: Int }

pub spec fn time_of(span: Span) -> Time { Time { from: span.from, to: span.to, ticks: span.ticks } }

pub spec fn share_of(time: Time, shares: [Int], at: Int) -> Time {
  from = time.from * shares.sum() + (time.to - time.from) * shares[..at].sum()
  Time { from, to: from + (time.to - time.from) * shares[at], ticks: time.ticks * shares.sum() }
}

// The time that's due to the part at a path: at each level, its weight's share of its parent's.
pub spec fn time_due(parts: [Part], time: Time, path: [Int]) -> Time {
  decreases path.size

  if path.is_empty() or not 0 <= path[0] < parts.size { return time }
  share = share_of(time, parts.map(part => Int(part.weight)), path[0])
  if parts[path[0]].body is :group(inner) { time_due(inner, share, path[1..]) } else { share }
}

pub spec fn is_on_time(cell: Cell, parts: [Part], span: Span) -> Bool {
  cell.path.size > 0 and time_of(cell.span) == time_due(parts, time_of(span), cell.path)
}

pub spec fn sounds_of(cells: [Cell]) -> [Sound] { cells.map(cell => cell.sound) }

// Each cell has the sound that's written at its path, and each note, rest and tie has a cell.
pub spec fn spells(cells: [Cell], parts: [Part]) -> Bool {
  sounds_of(cells) == sounds_in(parts)
    and (every cell in cells { sound_at(parts, cell.path) == cell.sound })
    and every path: List<Int> {
      if sound_at(parts, path) is not none {
        any cell in cells { cell.path == path }
      }
    }
}

pub spec fn lays_out(cells: [Cell], line: Line) -> Bool {
  fills(cells, whole_bar)
    and spells(cells, line.beats)
    and every cell in cells { is_on_time(cell, line.beats, whole_bar) }
}

pub fn cells_of(line: Line) -> List<Cell> {
  claim lays_out(result, line)
  claim never panics except ["deep recursion"]

  place_all(line.beats, whole_bar)
}

// So the outline alone says which cells there are.
pub proof fn cells_are_as_written(cells: [Cell], line: Line, cell: Cell) {
  require lays_out(cells, line)
  claim cells.has(cell)
    == (sound_at(line.beats, cell.path) == cell.sound and is_on_time(cell, line.beats, whole_bar))
}

// A cell is over before any later one begins.
pub proof fn cells_are_in_order(cells: [Cell], earlier: Int, later: Int) {
  require are_joined(cells) and 0 <= earlier < later < cells.size
  decreases later
  claim not is_less(cells[later].span.start(), cells[earlier].span.end())
  claim is_less(cells[earlier].span.start(), cells[later].span.start())
  claim is_less(cells[earlier].span.end(), cells[later].span.end())

  if earlier < later - 1 { cells_are_in_order(cells, earlier, later - 1) }
}

// The span is coarse enough to be divided this many times over, each time as finely as is allowed.
pub spec fn has_room(span: Span, levels: Int) -> Bool {
  finest = max_weight * max_parts
  match levels {
    0 => true
    1 => span.ticks * finest <= max_ticks
    2 => span.ticks * finest * finest <= max_ticks
    3 => span.ticks * finest * finest * finest <= max_ticks
    4 => span.ticks * finest * finest * finest * finest <= max_ticks
    else => false
  }
}

fn place_all(parts: Parts, span: Span) -> List<Cell> {
  proved require has_room(span, depth(:group(parts)))
  claim fills(result, span)
  claim every cell in result { is_on_time(cell, parts, span) }
  claim spells(result, parts)

  shares = span.divide(weights(parts))
  var cells = List<Cell>()
  for at, part in parts {
    invariant are_joined(cells) and cells.is_empty() == (at == 0)
    invariant if at > 0 { is_same(end_of(cells), shares[at - 1].end()) }
    invariant sounds_of(cells) == sounds_in(parts[..at])
    invariant every cell in cells { sound_at(parts, cell.path) == cell.sound }
    invariant every path: List<Int> {
      if sound_at(parts, path) is not none and path[0] < at {
        any cell in cells { cell.path == path }
      }
    }

    inner = place(part, at, shares[at])
    proof if at > 0 {
      same_is_transitive(end_of(cells), shares[at].start(), inner[0].span.start())
    }

    prove every cell in inner { sound_at(parts, cell.path) == sound_in(part, cell.path[1..]) }
    cells.append(inner)
  }

  cells
}

// Places the part that's at position `at` among its siblings.
fn place(part: Part, at: Int, span: Span) -> List<Cell> {
  proved require has_room(span, depth(part.body))
  claim fills(result, span)
  claim every cell in result { cell.path.size > 0 and cell.path[0] == at }
  claim every cell in result {
    time_of(cell.span) == match part.body {
      :single(_) => time_of(span)
      :group(parts) => time_due(parts, time_of(span), cell.path[1..])
    }
  }

  claim sounds_of(result) == sounds_in([part])
  claim every cell in result { sound_in(part, cell.path[1..]) == cell.sound }
  claim every path: List<Int> {
    if path.first() == at and sound_in(part, path[1..]) is not none {
      any cell in result { cell.path == path }
    }
  }

  match part.body {
    :single(sound) => [Cell { path: [at], span, sound }]
    :group(parts) => place_all(parts, span).map(cell => Cell { ..cell, path: [at] + cell.path })
  }
}

// Each group has the time and the weights of the divided part at its path, and each of those parts
// has a group.
pub spec fn outlines(groups: [Group], parts: [Part], span: Span) -> Bool {
  (every group in groups {
    group.weights == weights_at(parts, group.path)
      and group.weights.size > 0
      and time_of(group.span) == time_due(parts, time_of(span), group.path)
  })
    and every path: List<Int> {
      if weights_at(parts, path).size > 0 {
        any group in groups { group.path == path }
      }
    }
}

// It's empty unless there's a divided part at the path.
pub spec fn weights_at(parts: [Part], path: [Int]) -> [Int] {
  decreases path.size

  if path.is_empty() or not 0 <= path[0] < parts.size { return [] }
  :group(inner) = parts[path[0]].body else return []
  if path.size == 1 { inner.map(part => Int(part.weight)) } else { weights_at(inner, path[1..]) }
}

pub fn groups_of(line: Line) -> List<Group> {
  claim outlines(result, line.beats, whole_bar)
  claim never panics except ["deep recursion"]

  groups_among(line.beats, whole_bar)
}

fn groups_among(parts: Parts, span: Span) -> List<Group> {
  proved require has_room(span, depth(:group(parts)))
  claim outlines(result, parts, span)

  var groups = List<Group>()
  for at, share in span.divide(weights(parts)) {
    invariant every group in groups {
      group.weights == weights_at(parts, group.path)
        and group.weights.size > 0
        and time_of(group.span) == time_due(parts, time_of(span), group.path)
    }

    invariant every path: List<Int> {
      if weights_at(parts, path).size > 0 and path[0] < at {
        any group in groups { group.path == path }
      }
    }

    :group(inner) = parts[at].body else continue
    prove time_of(share) == share_of(time_of(span), parts.map(part => Int(part.weight)), at)
    prove weights(inner) == weights_at(parts, [at])
    groups.push(Group { path: [at], span: share, weights: weights(inner) })
    groups.append(groups_among(inner, share)
      .map(group => Group { ..group, path: [at] + group.path }))
  }

  groups
}
