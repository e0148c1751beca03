// Says which edits have to be accepted: those that make sense where they're made, and that leave
// the line within its limits.
import ./dotted { can_reweigh, dotted_length }
import ./edits { Edit }
import ./layout { Cell, cells_of, time_of }
import ./part { Line, Part, depth, max_levels, max_parts, max_sounds, silence, sounds_in }
import ./span { whole_bar }

pub spec fn is_valid(line: Line, path: [Int], change: Edit) -> Bool {
  sounds_in(line.beats).size + sounds_added(path, change) <= max_sounds
    and if change is :dot {
      can_dot(line, path)
    } else if path.size == 2 and change is :outdent {
      can_leave_beat(line.beats, path[0], path[1])
    } else if path.size == 1 and change is :indent {
      can_join(line.beats, path[0], max_levels - 1)
    } else if path.size == 1 and change is :remove {
      line.beats.get(path[0]) is some(beat) and (line.beats.size > 1 or beat.body != silence.body)
    } else {
      can_edit(line.beats, path, change, max_levels - 1)
    }
}

// An indented beat leaves a rest or a tie behind.
pub spec fn sounds_added(path: [Int], change: Edit) -> Int {
  match change {
    :split(pieces) => pieces - 1
    :add_after => 1
    :indent if path.size == 1 => 1
    else => 0
  }
}

// `spare` is how many more times one of these parts may be divided.
pub spec fn can_edit(parts: [Part], path: [Int], change: Edit, spare: Int) -> Bool {
  decreases path.size

  if path.is_empty() or not 0 <= path[0] < parts.size { return false }
  if path.size == 1 { return can_edit_part(parts, path[0], change, spare) }
  :group(children) = parts[path[0]].body else return false
  if path.size == 2 and change is :outdent { return can_outdent(parts, children, path[1]) }
  can_edit(children, path[1..], change, spare - 1)
}

pub spec fn can_edit_part(parts: [Part], at: Int, change: Edit, spare: Int) -> Bool {
  0 <= at < parts.size and match change {
    :write(_) => parts[at].body is :single(_)
    :split(_) => parts[at].body is :single(_) and spare >= 1
    :merge => parts[at].body is :group(_)
    :weigh(_) => true
    :add_after => parts.size < max_parts
    :remove => parts.size > 1
    :move_earlier => at > 0
    :move_later => at < parts.size - 1
    // If there are just the two of them, they go on being their parent's parts, at the same level.
    :indent => can_join(parts, at, if parts.size == 2 { spare + 1 } else { spare })
    :outdent | :dot => false
  }
}

// The part goes a level down, into the one before it.
pub spec fn can_join(parts: [Part], at: Int, spare: Int) -> Bool {
  0 < at < parts.size
    and depth(parts[at].body) < spare
    and if parts[at - 1].body is :group(children) { children.size < max_parts }
}

// The parent gives way to the part, and to any that were before it or after it.
pub spec fn can_outdent(parts: [Part], children: [Part], at: Int) -> Bool {
  0 <= at < children.size
    and parts.size + (if at > 0 { 1 } else { 0 }) + (if at < children.size - 1 { 1 } else { 0 })
      <= max_parts
}

pub spec fn can_leave_beat(beats: [Part], beat: Int, at: Int) -> Bool {
  0 <= beat < beats.size - 1
    and beats[beat].body is :group(children)
    and 0 < at == children.size - 1
    and beats[beat + 1].body is :single(:rest | :tie)
}

pub spec fn can_dot(line: Line, path: [Int]) -> Bool {
  cells = cells_of(line)
  any at in 0..cells.size - 1 {
    cells[at].path == path
      and can_take_time(cells[at], cells[at + 1])
      and can_reweigh(line.beats, time_of(whole_bar), cells[at].span)
  }
}

// A part of a beat can't take time from a note in another.
pub spec fn can_take_time(note: Cell, next: Cell) -> Bool {
  is_free_to_shift = note.path.size == 1 or next.path.first() == note.path.first()
  note.sound is :note(_)
    and (next.sound is :rest or (next.sound is :note(_) and is_free_to_shift))
    and dotted_length(time_of(next.span), note.span) > 0
}

// Only a file that was written by hand has a group of one. An edit undoes any on its way down, and
// so may find a spare level that `is_valid` doesn't count on.
pub spec fn meets_an_only_child(parts: [Part], path: [Int]) -> Bool {
  decreases path.size

  if path.size < 2 or not 0 <= path[0] < parts.size { return false }
  :group(children) = parts[path[0]].body else return false
  children.size == 1 or meets_an_only_child(children, path[1..])
}
