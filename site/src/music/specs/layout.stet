// Says when each part is due, and what it is for cells and groups to lay out a line.
part of layout

// The cells run from the span's start to its end, with no gap and no overlap.
pub spec fn fills(cells: [Cell], span: Span) -> Bool {
  cells.size > 0
    and is_same(cells[0].span.start(), span.start())
    and is_same(end_of(cells), span.end())
    and are_joined(cells)
}

pub spec fn end_of(cells: [Cell]) -> Fraction {
  require cells.size > 0

  cells[cells.size - 1].span.end()
}

pub spec fn are_joined(cells: [Cell]) -> Bool {
  every i in 1..cells.size { is_same(cells[i - 1].span.end(), cells[i].span.start()) }
}

// A span's from, to and ticks, with no limit on their size.
pub spec data Time { from: Int, to: Int, ticks: Int }

pub spec fn time_of(span: Span) -> Time { Time { from: span.from, to: span.to, ticks: span.ticks } }

pub spec fn share_of(time: Time, shares: [Int], at: Int) -> Time {
  from = time.from * shares.sum() + (time.to - time.from) * shares[..at].sum()
  Time { from, to: from + (time.to - time.from) * shares[at], ticks: time.ticks * shares.sum() }
}

// The time that's due to the part at a path: at each level, its weight's share of its parent's.
pub spec fn time_due(parts: [Part], time: Time, path: [Int]) -> Time {
  decreases path.size

  if path.is_empty() or not 0 <= path[0] < parts.size { return time }
  share = share_of(time, parts.map(part => Int(part.weight)), path[0])
  if parts[path[0]].body is :group(inner) { time_due(inner, share, path[1..]) } else { share }
}

pub spec fn is_on_time(cell: Cell, parts: [Part], span: Span) -> Bool {
  cell.path.size > 0 and time_of(cell.span) == time_due(parts, time_of(span), cell.path)
}

pub spec fn sounds_of(cells: [Cell]) -> [Sound] { cells.map(cell => cell.sound) }

// Each cell has the sound that's written at its path, and each note, rest and tie has a cell.
pub spec fn spells(cells: [Cell], parts: [Part]) -> Bool {
  sounds_of(cells) == sounds_in(parts)
    and (every cell in cells { sound_at(parts, cell.path) == cell.sound })
    and every path: List<Int> {
      if sound_at(parts, path) is not none {
        any cell in cells { cell.path == path }
      }
    }
}

pub spec fn lays_out(cells: [Cell], line: Line) -> Bool {
  fills(cells, whole_bar)
    and spells(cells, line.beats)
    and every cell in cells { is_on_time(cell, line.beats, whole_bar) }
}

// The span is coarse enough to be divided this many times over, each time as finely as is allowed.
pub spec fn has_room(span: Span, levels: Int) -> Bool {
  finest = max_weight * max_parts
  match levels {
    0 => true
    1 => span.ticks * finest <= max_ticks
    2 => span.ticks * finest * finest <= max_ticks
    3 => span.ticks * finest * finest * finest <= max_ticks
    4 => span.ticks * finest * finest * finest * finest <= max_ticks
    else => false
  }
}

// Each group has the time and the weights of the divided part at its path, and each of those parts
// has a group.
pub spec fn outlines(groups: [Group], parts: [Part], span: Span) -> Bool {
  (every group in groups {
    group.weights == weights_at(parts, group.path)
      and group.weights.size > 0
      and time_of(group.span) == time_due(parts, time_of(span), group.path)
  })
    and every path: List<Int> {
      if weights_at(parts, path).size > 0 {
        any group in groups { group.path == path }
      }
    }
}

// It's empty unless there's a divided part at the path.
pub spec fn weights_at(parts: [Part], path: [Int]) -> [Int] {
  decreases path.size

  if path.is_empty() or not 0 <= path[0] < parts.size { return [] }
  :group(inner) = parts[path[0]].body else return []
  if path.size == 1 { inner.map(part => Int(part.weight)) } else { weights_at(inner, path[1..]) }
}
