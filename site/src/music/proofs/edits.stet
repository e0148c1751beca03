part of edits

// Editing inside one beat never shifts a note outside it. The other beats have just the cells that
// they had, with the same sounds at the same times.
pub proof fn other_notes_stay(
  line: Line,
  path: [Int],
  change: Edit,
  is_tied_over: Bool,
  cell: Cell,
) {
  require not redivides_bar(line.beats, path, change)
  require cell.path.size > 0 and not is_involved(line.beats, cell.path[0], path, change)

  claim if apply(line, path, change, is_tied_over) returns edited
      and cells_of(line) returns before
      and cells_of(edited.line) returns after {
    after.has(cell) == before.has(cell)
  }

  if apply(line, path, change, is_tied_over) returns edited
      and cells_of(line) returns before
      and cells_of(edited.line) returns after {
    cells_are_as_written(before, line, cell)
    cells_are_as_written(after, edited.line, cell)
  }
}

// The same from the singers' side: whatever is done to a part of a beat, nobody has to relearn a
// note in another. Nor a tie, but for the whole beat that an outdented part takes.
pub proof fn no_note_is_disturbed(
  line: Line,
  path: [Int],
  change: Edit,
  is_tied_over: Bool,
  cell: Cell,
) {
  require path.size > 1 and cell.path.first() != path[0] and cell.sound is not :rest
  require not (change is :local(:outdent)
    and path.size == 2
    and cell.sound is :tie
    and cell.path == [path[0] + 1])

  claim if apply(line, path, change, is_tied_over) returns edited
      and cells_of(line) returns before
      and cells_of(edited.line) returns after {
    if before.has(cell) {
      any now in after { is_unmoved(cell, now) }
    }
  }

  if change is :dot {
    if apply(line, path, change, is_tied_over) returns edited {
      a_dot_is_exact(line, edited.line, path)
    }
  } else if cell.path.size > 0 and not is_involved(line.beats, cell.path[0], path, change) {
    other_notes_stay(line, path, change, is_tied_over, cell)
  }
}

// Two beats that change places have the same time between them, so no other beat moves.
pub proof fn a_swap_moves_no_other_beat(before: Line, after: Line, first: Int, cell: Cell) {
  require swaps(before.beats, after.beats, first)
  require cell.path.size > 0 and cell.path[0] != first and cell.path[0] != first + 1

  claim if cells_of(before) returns earlier and cells_of(after) returns later {
    later.has(cell) == earlier.has(cell)
  }

  at = cell.path[0]
  (old_weights, new_weights) =
    (before.beats.map(beat => Int(beat.weight)), after.beats.map(beat => Int(beat.weight)))
  prove new_weights
    == old_weights[..first]
      + [old_weights[first + 1], old_weights[first]]
      + old_weights[first + 2..]
  prove new_weights.sum() == old_weights.sum()
  if 0 <= at < before.beats.size { prove new_weights[..at].sum() == old_weights[..at].sum() }

  prove sound_at(after.beats, cell.path) == sound_at(before.beats, cell.path)
  prove layout.is_on_time(cell, after.beats, span.whole_bar)
    == layout.is_on_time(cell, before.beats, span.whole_bar)
  if cells_of(before) returns earlier and cells_of(after) returns later {
    cells_are_as_written(earlier, before, cell)
    cells_are_as_written(later, after, cell)
  }
}

// Indenting a beat never changes what the voice sings after that beat. That these notes keep their
// times is `other_notes_stay`.
pub proof fn what_follows_is_sung_as_before(
  song: Song,
  at: Int,
  voice: Voice,
  beat: Int,
  bar: Int,
  later: Int,
) {
  require 0 <= at <= bar < song.bars.size

  spec beats = song.bars[at].lines[Int(voice)].beats

  require 0 <= beat < beats.size
  require 0 <= later < written_in(song, bar, voice).size
  require bar > at or later < sounds_in(beats[beat + 1..]).size

  claim if apply_to_song(song, at, voice, [beat], :local(:indent)) returns edited {
    sung_on(edited.song, bar, voice, later) == sung_on(song, bar, voice, later)
  }

  if apply_to_song(song, at, voice, [beat], :local(:indent)) returns edited {
    (before, after) = (written_in(song, at, voice), written_in(edited.song, at, voice))
    count = sounds_in(beats[..beat + 1]).size
    held = held_into(song.bars, at, voice)
    prove before == sounds_in(beats[..beat + 1]) + sounds_in(beats[beat + 1..])
    earlier_bars_hold_alike(song, edited.song, at, voice, at)
    runs_are_sung_alike(before, 0, held, after, 0, held, count)
    if bar == at {
      runs_are_sung_alike(before, count, held, after, count + 1, held, before.size - later - count)
    } else {
      if count < before.size {
        runs_are_sung_alike(before, count, held, after, count + 1, held, before.size - count)
      }

      later_bars_are_sung_alike(song, edited.song, at, voice, bar, later)
    }
  }
}

// The same run of sounds is sung alike in two places, unless it begins with a tie that holds
// something else.
proof fn runs_are_sung_alike(
  a: [Sound],
  from_a: Int,
  held_a: Pitch?,
  b: [Sound],
  from_b: Int,
  held_b: Pitch?,
  count: Int,
) {
  require count >= 1 and 0 <= from_a <= a.size - count and 0 <= from_b <= b.size - count
  require every i in 0..count { a[from_a + i] == b[from_b + i] }
  require if a[from_a] is :tie {
    pitch_after(a, from_a, held_a) == pitch_after(b, from_b, held_b)
  }

  decreases count
  claim pitch_after(a, from_a + count, held_a) == pitch_after(b, from_b + count, held_b)

  if count > 1 {
    runs_are_sung_alike(a, from_a, held_a, b, from_b, held_b, count - 1)
  }
}

proof fn earlier_bars_hold_alike(a: Song, b: Song, at: Int, voice: Voice, bar: Int) {
  require differ_only_in(a, b, at, voice) and 0 <= bar <= at < a.bars.size
  decreases bar
  claim held_into(a.bars, bar, voice) == held_into(b.bars, bar, voice)

  if bar > 0 { earlier_bars_hold_alike(a, b, at, voice, bar - 1) }
}

proof fn later_bars_are_sung_alike(a: Song, b: Song, at: Int, voice: Voice, bar: Int, later: Int) {
  require differ_only_in(a, b, at, voice) and 0 <= at < bar < a.bars.size
  require 0 <= later < written_in(a, bar, voice).size
  require if written_in(a, at + 1, voice).first() == :tie {
    held_into(a.bars, at + 1, voice) == held_into(b.bars, at + 1, voice)
  }

  decreases bar
  claim sung_on(a, bar, voice, later) == sung_on(b, bar, voice, later)

  if bar > at + 1 { later_bars_are_sung_alike(a, b, at, voice, bar - 1, 0) }
  sounds = written_in(a, bar, voice)
  (held_a, held_b) = (held_into(a.bars, bar, voice), held_into(b.bars, bar, voice))
  runs_are_sung_alike(sounds, 0, held_a, sounds, 0, held_b, sounds.size - later)
}
