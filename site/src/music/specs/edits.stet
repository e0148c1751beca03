// Says which edits have to be accepted, and how far each one may reach.
part of edits

// An edit is valid if it makes sense where it's made, and leaves the line within its limits.
pub spec fn is_valid(line: Line, path: [Int], change: Edit) -> Bool {
  match change {
    :dot => can_dot(line, path)
    :local(local) => is_valid_locally(line, path, local)
  }
}

pub spec fn is_valid_locally(line: Line, path: [Int], change: LocalEdit) -> Bool {
  sounds_in(line.beats).size + sounds_added(path, change) <= max_sounds
    and if path.size == 2 and change is :outdent {
      can_leave_beat(line.beats, path[0], path[1])
    } else if path.size == 1 and change is :indent {
      can_join(line.beats, path[0], max_levels - 1)
    } else if path.size == 1 and change is :remove {
      line.beats.get(path[0]) is some(beat) and (line.beats.size > 1 or beat.body != silence.body)
    } else {
      can_edit(line.beats, path, change, max_levels - 1)
    }
}

// An indented beat leaves a rest or a tie behind.
pub spec fn sounds_added(path: [Int], change: LocalEdit) -> Int {
  match change {
    :split(pieces) => pieces - 1
    :add_after => 1
    :indent if path.size == 1 => 1
    else => 0
  }
}

// `spare` is how many more times one of these parts may be divided.
pub spec fn can_edit(parts: [Part], path: [Int], change: LocalEdit, spare: Int) -> Bool {
  decreases path.size

  if path.is_empty() or not 0 <= path[0] < parts.size { return false }
  if path.size == 1 { return can_edit_part(parts, path[0], change, spare) }
  :group(children) = parts[path[0]].body else return false
  if path.size == 2 and change is :outdent { return can_outdent(parts, children, path[1]) }
  can_edit(children, path[1..], change, spare - 1)
}

pub spec fn can_edit_part(parts: [Part], at: Int, change: LocalEdit, spare: Int) -> Bool {
  0 <= at < parts.size and match change {
    :write(_) => parts[at].body is :single(_)
    :split(_) => parts[at].body is :single(_) and spare >= 1
    :merge => parts[at].body is :group(_)
    :weigh(_) => true
    :add_after => parts.size < max_parts
    :remove => parts.size > 1
    :move_earlier => at > 0
    :move_later => at < parts.size - 1
    // If there are just the two of them, they go on being their parent's parts, at the same level.
    :indent => can_join(parts, at, if parts.size == 2 { spare + 1 } else { spare })
    :outdent => false
  }
}

// The part goes a level down, into the one before it.
pub spec fn can_join(parts: [Part], at: Int, spare: Int) -> Bool {
  0 < at < parts.size
    and depth(parts[at].body) < spare
    and if parts[at - 1].body is :group(children) { children.size < max_parts }
}

// The parent gives way to the part, and to any that were before it or after it.
pub spec fn can_outdent(parts: [Part], children: [Part], at: Int) -> Bool {
  0 <= at < children.size
    and parts.size + (if at > 0 { 1 } else { 0 }) + (if at < children.size - 1 { 1 } else { 0 })
      <= max_parts
}

pub spec fn can_leave_beat(beats: [Part], beat: Int, at: Int) -> Bool {
  0 <= beat < beats.size - 1
    and beats[beat].body is :group(children)
    and 0 < at == children.size - 1
    and beats[beat + 1].body is :single(:rest | :tie)
}

// Only a file that was written by hand has a group of one. An edit undoes any on its way down, and
// so may find a spare level that `is_valid` doesn't count on.
pub spec fn meets_an_only_child(parts: [Part], path: [Int]) -> Bool {
  decreases path.size

  if path.size < 2 or not 0 <= path[0] < parts.size { return false }
  :group(children) = parts[path[0]].body else return false
  children.size == 1 or meets_an_only_child(children, path[1..])
}

// These are the only edits that reach past their beat's time, and change how the bar is cut up.
pub spec fn redivides_bar(beats: [Part], path: [Int], change: Edit) -> Bool {
  match change {
    :dot => ends_its_beat(beats, path)
    :local(:weigh(_) | :add_after | :move_earlier | :move_later) => path.size == 1
    :local(:remove) => path.size == 1 and beats.get(path[0])?.body == silence.body
    else => false
  }
}

pub spec fn have_same_weights(before: [Part], after: [Part]) -> Bool {
  after.size == before.size and every i in 0..before.size { after[i].weight == before[i].weight }
}

// Indenting a whole beat also changes the beat that it goes into, and a part that leaves its beat
// takes the place of the rest or tie after it.
pub spec fn is_involved(beats: [Part], beat: Int, path: [Int], change: Edit) -> Bool {
  path.first() == beat
    or (change is :local(:indent) and path.size == 1 and beat == path[0] - 1)
    or (change is :local(:outdent)
      and path.size == 2
      and beat == path[0] + 1
      and beats.get(beat)?.body is some(:single(:rest | :tie)))
}

pub spec fn keeps_other_beats(before: [Part], after: [Part], path: [Int], change: Edit) -> Bool {
  have_same_weights(before, after) and every beat in 0..before.size {
    is_involved(before, beat, path, change) or identical(after[beat], before[beat])
  }
}

// Even then, the beats that she didn't pick keep their weights and all that's written in them.
pub spec fn redivides_as_asked(before: [Part], after: [Part], at: Int, change: Edit) -> Bool {
  0 <= at < before.size and match change {
    :local(:weigh(weight)) =>
      after == before[..at] + [Part { ..before[at], weight }] + before[at + 1..]
    :local(:add_after) =>
      after.size == before.size + 1 and after[..at + 1] + after[at + 2..] == before
    :local(:remove) => after == before[..at] + before[at + 1..]
    :local(:move_earlier) => swaps(before, after, at - 1)
    :local(:move_later) => swaps(before, after, at)
    else => true
  }
}

pub spec fn swaps(before: [Part], after: [Part], first: Int) -> Bool {
  0 <= first < before.size - 1
    and after == before[..first] + [before[first + 1], before[first]] + before[first + 2..]
}

// A whole beat's indent isn't one of these, since it leaves a rest or a tie, and nor is the outdent
// that takes that back.
pub spec fn only_retimes(path: [Int], change: Edit) -> Bool {
  change is :dot | :local(:weigh(_))
    or (change is :local(:indent) and path.size > 1)
    or (change is :local(:outdent) and path.size > 2)
}

// A dot that takes time from the next beat's rest leaves the same times in other ticks.
pub spec fn is_unmoved(was: Cell, now: Cell) -> Bool {
  now.path == was.path
    and now.sound == was.sound
    and is_same(now.span.start(), was.span.start())
    and is_same(now.span.end(), was.span.end())
}

spec fn keeps_sounds(before: [Part], after: [Part], change: LocalEdit) -> Bool {
  if change is :indent | :outdent | :weigh(_) { return sounds_in(after) == sounds_in(before) }
  sounds_in(after).size <= sounds_in(before).size + sounds_added([], change)
}

pub spec fn written_in(song: Song, bar: Int, voice: Voice) -> [Sound] {
  require 0 <= bar < song.bars.size

  sounds_in(song.bars[bar].lines[Int(voice)].beats)
}

// What's sung on the note, rest or tie that has `later` more after it in its bar. Counting from the
// end finds the same one before and after an edit that's earlier in the bar.
pub spec fn sung_on(song: Song, bar: Int, voice: Voice, later: Int) -> Pitch? {
  require 0 <= bar < song.bars.size

  sounds = written_in(song, bar, voice)
  pitch_after(sounds, sounds.size - later, held_into(song.bars, bar, voice))
}
