// Works out exactly when each part of an outline begins and ends.
import ./fraction { Fraction, is_same, same_is_transitive }
import ./part { Line, Part, Parts, Sound, weights }
import ./span { Span, whole_bar }

// A note, a rest or a tie, with its place in the outline and its time in the bar.
pub data Cell { path: List<Int>, span: Span, sound: Sound }

// The same for a part that holds others.
pub data Group { path: List<Int>, span: Span, weights: List<Int> }

// The cells run from the span's start to its end, with no gap and no overlap.
pub spec fn fills(cells: [Cell], span: Span) -> Bool {
  cells.size > 0
    and is_same(cells[0].span.start(), span.start())
    and is_same(end_of(cells), span.end())
    and are_joined(cells)
}

pub spec fn end_of(cells: [Cell]) -> Fraction {
  require cells.size > 0

  cells[cells.size - 1].span.end()
}

pub spec fn are_joined(cells: [Cell]) -> Bool {
  every i in 1..cells.size { is_same(cells[i - 1].span.end(), cells[i].span.start()) }
}

// A span's from, to and ticks, with no limit on their size.
pub spec data Time { from: Int, to: Int, ticks: Int }

pub spec fn time_of(span: Span) -> Time { Time { from: span.from, to: span.to, ticks: span.ticks } }

pub spec fn share_of(time: Time, shares: [Int], at: Int) -> Time {
  from = time.from * shares.sum() + (time.to - time.from) * shares[..at].sum()
  Time { from, to: from + (time.to - time.from) * shares[at], ticks: time.ticks * shares.sum() }
}

// The time that's due to the part at a path: at each level, its weight's share of its parent's.
pub spec fn time_due(parts: [Part], time: Time, path: [Int]) -> Time {
  decreases path.size

  if path.is_empty() or not 0 <= path[0] < parts.size { return time }
  share = share_of(time, parts.map(part => Int(part.weight)), path[0])
  if parts[path[0]].body is :group(inner) { time_due(inner, share, path[1..]) } else { share }
}

pub spec fn is_on_time(cell: Cell, parts: [Part], span: Span) -> Bool {
  cell.path.size > 0 and time_of(cell.span) == time_due(parts, time_of(span), cell.path)
}

pub fn cells_of(line: Line) -> List<Cell> {
  claim fills(result, whole_bar)
  claim every cell in result { is_on_time(cell, line.beats, whole_bar) }

  place_all(line.beats, whole_bar)
}

fn place_all(parts: Parts, span: Span) -> List<Cell> {
  claim fills(result, span)
  claim every cell in result { is_on_time(cell, parts, span) }

  shares = span.divide(weights(parts))
  var cells = List<Cell>()
  for at, part in parts {
    invariant are_joined(cells) and cells.is_empty() == (at == 0)
    invariant if at > 0 { is_same(end_of(cells), shares[at - 1].end()) }

    inner = place(part, at, shares[at])
    proof if at > 0 {
      same_is_transitive(end_of(cells), shares[at].start(), inner[0].span.start())
    }

    cells.append(inner)
  }

  cells
}

// Places the part that's at position `at` among its siblings.
fn place(part: Part, at: Int, span: Span) -> List<Cell> {
  claim fills(result, span)
  claim every cell in result { cell.path.size > 0 and cell.path[0] == at }
  claim every cell in result {
    time_of(cell.span) == match part.body {
      :single(_) => time_of(span)
      :group(parts) => time_due(parts, time_of(span), cell.path[1..])
    }
  }

  match part.body {
    :single(sound) => [Cell { path: [at], span, sound }]
    :group(parts) => place_all(parts, span).map(cell => Cell { ..cell, path: [at] + cell.path })
  }
}

pub fn groups_of(line: Line) -> List<Group> { groups_among(line.beats, whole_bar, []) }

fn groups_among(parts: Parts, span: Span, path: [Int]) -> List<Group> {
  var groups = List<Group>()
  for at, share in span.divide(weights(parts)) {
    :group(inner) = parts[at].body else continue
    groups.push(Group { path: path + [at], span: share, weights: weights(inner) })
    groups.append(groups_among(inner, share, path + [at]))
  }

  groups
}
