import random
import ./drawn { draw_line }
import ./layout { cells_of }
import ./part { part_at }
import ./shorthand { read_line }

fn edit_line(text: Str, path: [Int], change: LocalEdit) -> Edited {
  apply(read_line(text), path, :local(change), false)
}

fn gives(text: Str, path: [Int]) -> Edited { Edited { line: read_line(text), path } }

test "a split keeps the syllable on its first piece, and a merge takes it back" {
  expect edit_line("d:la*2 r", [0], :split(3)) == gives("(d:la d d)*2 r", [0, 0])
  expect edit_line("((d:la m) f)*2 r", [0], :merge) == gives("d:la*2 r", [0])
  expect edit_line(
    "(d r) m",
    [0],
    each(LocalEdit.split(2), LocalEdit.write(:rest)),
  ) fails Refusal.is_divided
  expect edit_line("(d r) m", [1], :merge) fails Refusal.is_undivided
}

test "a part is rewritten, weighed, added and moved" {
  expect edit_line("(d r*2) m", [0, 1], :write(:tie)) == gives("(d -*2) m", [0, 1])
  expect edit_line("(d r) m", [0, 0], :weigh(3)) == gives("(d*3 r) m", [0, 0])
  expect edit_line("(d:la r) m", [0, 0], :add_after) == gives("(d:la d r) m", [0, 1])
  expect edit_line("(d r*2) m", [0, 1], :move_earlier) == gives("(r*2 d) m", [0, 0])
  expect edit_line("(d r) m", [0], :move_later) == gives("m (d r)", [1])
  expect edit_line("(d r) m", [0, 1], :move_later) fails Refusal.nothing_after
  expect edit_line("m (d r)", [1, 0], :move_earlier) fails Refusal.nothing_before
}

test "a part that's left alone takes its parent's place" {
  expect edit_line("(d r m) f", [0, 2], :remove) == gives("(d r) f", [0, 1])
  expect edit_line("(d r*3)*2 f", [0, 0], :remove) == gives("r*2 f", [0])
}

test "a whole beat that's removed becomes a rest, and only a rest is taken away" {
  beat = each("d:la", "-", "(d r)", "(. .)", "(.)")
  expect edit_line("m {beat}*3 f", [1], :remove) == gives("m .*3 f", [1])
  expect edit_line("m .*3 f", [1], :remove) == gives("m f", [0])
  expect edit_line(beat, [0], :remove) == gives(".", [0])
  expect edit_line(".", [0], :remove) fails Refusal.only_beat
}

test "indenting squeezes a part into the one before it" {
  expect edit_line("(d r*2 m) f", [0, 2], :indent) == gives("(d (r*2 m)*2) f", [0, 1, 1])
  expect edit_line("((d r) m s) f", [0, 1], :indent) == gives("((d r m) s) f", [0, 0, 2])
  expect edit_line("((d r) m) f", [0, 1], :indent) == gives("(d r m) f", [0, 2])
  expect edit_line("d r", [0], :indent) fails Refusal.nothing_before
}

test "an indented beat leaves a rest, which it can go back to" {
  expect edit_line("d r*2 m", [1], :indent) == gives("(d r*2) .*2 m", [0, 1])
  expect edit_line("(d r*2) .*2 m", [0, 1], :outdent) == gives("d r*2 m", [1])
  expect edit_line("(d r) m", [0, 1], :outdent) fails Refusal.no_room_outside
  expect edit_line("(d r) .", [0, 0], :outdent) fails Refusal.no_room_outside
  expect edit_line("d r", [1], :outdent) fails Refusal.already_a_beat
}

test "an indented beat leaves a tie just when one comes next, and can go back to that too" {
  (written, indented) = each(
    ("d r -", "(d r) - -"),
    ("d r*2 ((- m) f)", "(d r*2) -*2 ((- m) f)"),
    ("d . -", "(d .) - -"),
    ("d r m", "(d r) . m"),
    ("d r (m -)", "(d r) . (m -)"),
  )
  expect edit_line(written, [1], :indent) == gives(indented, [0, 1])
  expect edit_line(indented, [0, 1], :outdent) == gives(written, [1])
  expect edit_line("(d r) (- m)", [0, 1], :outdent) fails Refusal.no_room_outside
}

test "outdenting keeps the notes in order" {
  expect edit_line("(d (r*2 m)*2) f", [0, 1, 1], :outdent) == gives("(d r*2 m) f", [0, 2])
  expect edit_line("((d r m f) s) l", [0, 0, 1], :outdent) == gives("(d r (m f) s) l", [0, 1])
  expect edit_line("((d r m) s) l", [0, 0, 0], :outdent) == gives("(d (r m) s) l", [0, 0])
}

test "an outline can't outgrow its limits" {
  twelve = "({"d ".repeat(12)})"
  expect edit_line(twelve, [0, 0], :add_after) fails Refusal.too_many_parts
  expect edit_line(twelve.repeat(8), [0], :add_after) fails Refusal.too_busy
  expect edit_line("(((d r) m) f)", [0, 0, 0, 0], :split(2)) fails Refusal.too_deep
  expect edit_line("d", [0, 1], :remove) fails Refusal.no_such_part
}

// A dot that takes time from the next beat's rest gives the same times in other ticks.
fn is_alike(a: Cell, b: Cell) -> Bool {
  a.sound == b.sound and a.span.start().equals(b.span.start()) and a.span.end().equals(b.span.end())
}

fn paths_in(line: Line) -> List<List<Int>> {
  cells_of(line).map(cell => cell.path) + layout.groups_of(line).map(group => group.path)
}

fn one_of_each_edit(edit rng: random.Rng) -> List<Edit> {
  locals: List<LocalEdit> = [
    :write(:tie), :split(2 + rng.below(11)), :merge, :weigh(1 + rng.below(8)), :add_after, :remove,
    :move_earlier, :move_later, :indent, :outdent,
  ]
  locals.map(local => Edit.local(local)) + [:dot]
}

test "no run of edits loses its place, or disturbs a note in another beat" (
  steps: List<(u8, u8, LocalEdit)>,
  is_tied_over: Bool,
) {
  var line = read_line("(d (r m)*2 f) s . (l - t)*3")
  for (choice, chance, local) in steps {
    // A generated Edit would be a dot half of the time, and crowd out the other ten kinds.
    change: Edit = if chance % 11 == 10 { :dot } else { :local(local) }
    paths = paths_in(line)
    path = paths[Int(choice) % paths.size]
    edited = apply(line, path, change, is_tied_over) catch refusal {
      expect refusal != :no_such_part
      continue
    }

    expect part_at(edited.line.beats, edited.path) is not none
    if path.size > 1 {
      outside = cells_of(line).filter(cell => cell.path[0] != path[0] and cell.sound != :rest)
      after = cells_of(edited.line)
      for lost in outside.filter(
        cell => not after.any(it => it.path == cell.path and is_alike(it, cell))
      ) {
        expect change is :local(:outdent) and lost.sound is :tie and lost.path == edited.path
      }
    }

    line = edited.line
  }
}

// Each of these calls also tries the tested claim on `apply`.
test "an edit anywhere in a full outline keeps its place, or is refused for a real reason" (
  seed: u64,
  is_tied_over: Bool,
) {
  var rng = random.new(seed)
  line = draw_line(edit rng, 4)
  paths = paths_in(line)
  changes = one_of_each_edit(edit rng)
  for _ in 0..8 {
    path = paths[rng.below(paths.size)]
    for change in changes {
      edited = apply(line, path, change, is_tied_over) catch refusal {
        expect refusal != :no_such_part
        continue
      }

      landed = part_at(edited.line.beats, edited.path)
      expect landed is not none

      // The cursor goes with a part that's moved, so the next key acts on the same one.
      if change is :local(:move_earlier | :move_later | :indent | :outdent) {
        expect landed?.body == part_at(line.beats, path)?.body
      }
    }
  }
}

test "an edit that just reaches a limit is accepted" {
  expect edit_line("({"d ".repeat(11)})", [0, 0], :add_after).line
    == read_line("({"d ".repeat(12)})")
  expect levels(edit_line("((d r) m) f", [0, 0, 0], :split(2)).line.beats) == 4
  busy = "({"d ".repeat(12)})".repeat(7) + "d"
  expect sound_count(edit_line(busy, [7], :split(12)).line.beats) == 96
}

test "a group of one gives up its level to an edit that needs it" {
  expect edit_line("(((d) r) m)", [0, 0, 0, 0], :split(2)) == gives("(((d d) r) m)", [0, 0, 0, 0])
}

test "an edit of a part that isn't there is refused" (change: LocalEdit) {
  path: List<Int> = each([], [-1], [2], [2, 0], [1, 0], [0, 0, 2], [0, 0, -1], [0, 1, 0])
  expect edit_line("((d r) m) .", path, change) fails Refusal.no_such_part
  expect apply(read_line("((d r) m) ."), path, :dot, false) fails Refusal.no_such_part
}

fn is_under(cell: Cell, path: [Int]) -> Bool {
  cell.path.size >= path.size and cell.path[..path.size] == path
}

fn wordless(sound: Sound) -> Sound {
  if sound is :note(note) { :note(part.Note { pitch: note.pitch }) } else { sound }
}

// What an edit should leave, worked out on the flat list of what's sung and not on the outline.
fn sounds_after(cells: [Cell], path: [Int], change: Edit, is_tied_over: Bool) -> List<Sound> {
  sounds = cells.map(cell => cell.sound)
  :local(local) = change else return sounds
  from = cells.find_where(cell => is_under(cell, path)) else panic("the path is in the line")
  to = from + cells.count(cell => is_under(cell, path))
  (before, own, after) = (sounds[..from], sounds[from..to], sounds[to..])
  step = if local is :move_earlier { -1 } else { 1 }
  neighbor = path[..path.size - 1] + [path[path.size - 1] + step]
  passed = cells.count(cell => is_under(cell, neighbor))
  is_whole_rest = cells[from].path.size == 1 and own[0] is :rest
  is_held = if after.is_empty() { is_tied_over } else { after[0] is :tie }
  match local {
    :write(sound) => before + [sound] + after
    :split(pieces) => before + own + List.filled(pieces - 1, wordless(own[0])) + after
    :merge => before + own[..1] + after
    :add_after => before + own + [wordless(own[0])] + after
    :remove if path.size == 1 and not is_whole_rest => before + [:rest] + after
    :remove => before + after
    :move_earlier => before[..from - passed] + own + before[from - passed..] + after
    :move_later => before + after[..passed] + own + after[passed..]
    :indent if path.size == 1 and is_held => before + own + [:tie] + after
    :indent if path.size == 1 => before + own + [:rest] + after
    :outdent if path.size == 2 => before + own + after[1..]
    :weigh(_) | :indent | :outdent => sounds
  }
}

// The part within which an edit may move notes. It's empty if that's the whole bar.
fn reach_of(path: [Int], change: Edit) -> [Int] {
  match change {
    :local(:write(_) | :split(_) | :merge) => path
    :local(:outdent) => path[..path.size - 2]
    :dot => path[..0]
    else => path[..path.size - 1]
  }
}

test "an edit at any level changes just the words that it should, and no time beyond its reach" (
  seed: u64,
  is_tied_over: Bool,
) {
  var rng = random.new(seed)
  line = draw_line(edit rng, 4)
  cells = cells_of(line)
  paths = paths_in(line)
  path = paths[rng.below(paths.size)]
  for change in one_of_each_edit(edit rng) {
    edited = apply(line, path, change, is_tied_over) catch _ { continue }
    after = cells_of(edited.line)
    expect after.map(cell => cell.sound) == sounds_after(cells, path, change, is_tied_over)
    for cell in cells.filter(it => not is_under(it, reach_of(path, change))) {
      expect after.any(it => is_alike(it, cell))
    }
  }
}
