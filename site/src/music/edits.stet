// The changes that can be made to a line.
part specs/edits, proofs/edits

import ./dotting { a_dot_is_exact, can_dot, dot, ends_its_beat, is_dotted }
import ./fraction { is_same }
import ./layout { Cell, cells_are_as_written, cells_of }
import ./part {
  Body, Line, Part, Parts, Sound, Weight, are_within, depth, levels, max_levels, max_parts,
  max_sounds, silence, sound_at, sound_count, sounds_in, sounds_under,
}
import ./score { held_into }
import ./singing { pitch_after }
import ./solfa { Pitch }
import ./song { Song, Voice, differ_only_in }
import ./span

pub type Pieces = Int where 2 <= it <= part.max_parts

// A dot is worked out from the times of the whole line. Any other edit is local, and needs only the
// part and those around it.
pub type Edit = dot | local(LocalEdit)

pub type LocalEdit =
  | write(Sound)
  | split(Pieces)
  | merge
  | weigh(Weight)
  | add_after
  | remove
  | move_earlier
  | move_later
  | indent
  | outdent

pub table Refusal  | message: Str {
  no_such_part     | "That part isn’t there any more."
  too_many_parts   | "A bar, a beat or a part can be divided into 12 at most."
  too_deep         | "The outline goes four levels deep at most."
  too_busy         | "A voice can have 96 notes, rests and ties in a bar at most."
  is_divided       | "This is already divided. Choose one of its parts, or merge it first."
  is_undivided     | "This isn’t divided, so there’s nothing to merge."
  only_beat        | "A bar needs at least one beat."
  nothing_before   | "There’s nothing before this at the same level."
  nothing_after    | "There’s nothing after this at the same level."
  already_a_beat   | "This is already a whole beat."
  no_room_outside  | "That would shift the notes around it. Only a beat’s last part can leave, into a rest or a tie that follows."
  not_a_note       | "Only a note can be dotted, and not a rest, a tie or something divided."
  is_tied          | "This note is held on by a tie, so it can’t be dotted."
  ends_bar         | "Nothing follows this note in the bar, so there’s no time for a dot to take."
  shifts_next_beat | "A dot here would shift a note in the next beat. A beat’s last part can only take time from a rest."
  note_too_short   | "The next note is too short. A dot would leave it no time."
  rest_too_short   | "The next rest is too short. A dot would leave it no time."
  too_heavy        | "A dot here would need a weight over 8."
}

// `path` is where the edited part is now, or else the part to work on next.
pub data Edited { line: Line, path: List<Int> }

data Siblings { parts: Parts, path: List<Int> }

// `is_tied_over` says that the voice's next bar begins with a tie.
pub fn apply(line: Line, path: [Int], change: Edit, is_tied_over: Bool) -> Edited fails Refusal {
  claim if is_valid(line, path, change) { succeeds }
  tested claim if succeeds {
    is_valid(line, path, change) or meets_an_only_child(line.beats, path)
  }

  // No word is lost, repeated or put out of order by an edit that's only about time.
  claim if succeeds and only_retimes(path, change) {
    sounds_in(result.line.beats) == sounds_in(line.beats)
  }

  claim if succeeds and change is :dot {
    is_dotted(line, result.line.beats, path) and result.path == path
  }

  claim if succeeds and change is :local(:write(sound)) {
    sound_at(result.line.beats, result.path) == sound
  }

  claim if succeeds and not redivides_bar(line.beats, path, change) {
    keeps_other_beats(line.beats, result.line.beats, path, change)
  }

  claim if succeeds and redivides_bar(line.beats, path, change) {
    redivides_as_asked(line.beats, result.line.beats, path[0], change)
  }

  claim if succeeds and path.size == 1 and change is :local(:remove) {
    redivides_bar(line.beats, path, change) or sound_at(result.line.beats, path) == :rest
  }

  prove are_within(line.beats, part.max_levels)
  edited = match (path, change) {
    (_, :dot) => Siblings { parts: dot(line, path), path }
    ([beat], :local(:indent)) => indent_beat(line.beats, beat, is_tied_over)
    ([beat, at], :local(:outdent)) => leave_beat(line.beats, beat, at)
    ([beat], :local(:remove))
      if line.beats.get(beat) is some(picked) and picked.body is not :single(:rest) => Siblings {
        parts: with_body(line.beats, beat, silence.body),
        path,
      }
    (_, :local(other)) => edit_within(line.beats, path, other)
  }

  prove if is_valid(line, path, change) { are_within(edited.parts, part.max_levels) }
  if levels(edited.parts) > part.max_levels { fail Refusal.too_deep }
  if sound_count(edited.parts) > part.max_sounds { fail Refusal.too_busy }
  Edited { line: Line { beats: edited.parts }, path: edited.path }
}

pub data Revision { song: Song, path: List<Int> }

pub fn apply_to_song(song: Song, at: Int, voice: Voice, path: [Int], change: Edit) -> Revision
    fails Refusal {
  require 0 <= at < song.bars.size
  spec line = song.bars[at].line(voice)
  spec is_tied_over = begins_with_tie(song, at + 1, voice)
  claim succeeds == (apply(line, path, change, is_tied_over) succeeds)
  claim if succeeds {
    result.song.bars[at].line(voice) == apply(line, path, change, is_tied_over).line
  }

  claim if succeeds { differ_only_in(song, result.song, at, voice) }

  // The two functions only count levels and sounds, of which a line has far too few to overflow.
  claim never panics except ["deep recursion", levels, prelude.Slice.sum]

  edited = apply(song.bars[at].line(voice), path, change, begins_with_tie(song, at + 1, voice))
  Revision { song: song.with_line(at, voice, edited.line), path: edited.path }
}

fn begins_with_tie(song: Song, at: Int, voice: Voice) -> Bool {
  song.bars.get(at) is some(bar) and first_sound(:group(bar.line(voice).beats)) is :tie
}

fn edit_within(parts: Parts, path: [Int], change: LocalEdit) -> Siblings fails Refusal {
  claim if succeeds
      and (path.size > 2
        or (path.size == 2 and change is not :outdent)
        or change is :write(_) | :split(_) | :merge) {
    have_same_weights(parts, result.parts)
      and every i in 0..parts.size { path.first() == i or identical(result.parts[i], parts[i]) }
  }

  claim every spare: Int {
    if can_edit(parts, path, change, spare) and are_within(parts, spare + 1) {
      succeeds
        and if path.size == 1 and change is :indent {
          depth(body_of(result.parts)) <= spare + 1
        } else {
          are_within(result.parts, spare + 1)
        }
    }
  }

  claim if succeeds { keeps_sounds(parts, result.parts, change) }
  claim if succeeds and path.size == 1 {
    redivides_as_asked(parts, result.parts, path[0], :local(change))
  }

  claim if succeeds { result.path.size > 0 }
  claim if succeeds and change is :write(sound) { sound_at(result.parts, result.path) == sound }

  at = path.first() else fail Refusal.no_such_part
  if not 0 <= at < parts.size { fail Refusal.no_such_part }
  if path.size == 1 { return edit_sibling(parts, at, change) }
  :group(children) = parts[at].body else fail Refusal.no_such_part
  if path.size == 2 and change is :outdent { return outdent(parts, at, children, path[1]) }

  inner = edit_within(children, path[1..], change)
  inner_path = if inner.parts.size == 1 { inner.path[1..] } else { inner.path[..] }
  Siblings { parts: with_body(parts, at, body_of(inner.parts)), path: [at] + inner_path }
}

fn edit_sibling(parts: Parts, at: Int, change: LocalEdit) -> Siblings {
  require 0 <= at < parts.size
  claim every spare: Int {
    if can_edit_part(parts, at, change, spare) and are_within(parts, spare + 1) {
      succeeds
        and if change is :indent {
          depth(body_of(result.parts)) <= spare + 1
        } else {
          are_within(result.parts, spare + 1)
        }
    }
  }

  claim if succeeds {
    keeps_sounds(parts, result.parts, change) and result.path.size > 0
  }

  claim if succeeds { redivides_as_asked(parts, result.parts, at, :local(change)) }

  body = parts[at].body
  match change {
    :write(_) | :split(_) if body is :group(_) => fail Refusal.is_divided
    :merge if body is :single(_) => fail Refusal.is_undivided
    :write(sound) => Siblings { parts: with_body(parts, at, :single(sound)), path: [at] }
    :split(pieces) => Siblings {
      parts: with_body(parts, at, split(first_sound(body), pieces)),
      path: [at, 0],
    }
    :merge => Siblings { parts: with_body(parts, at, :single(first_sound(body))), path: [at] }
    :weigh(weight) => splice(parts, at, 1, [Part { body, weight }], [at])
    :add_after => splice(parts, at + 1, 0, [echo(first_sound(body))], [at + 1])
    :remove if parts.size == 1 => fail Refusal.only_beat
    :remove => splice(parts, at, 1, [], [max(at - 1, 0)])
    :move_earlier | :indent if at == 0 => fail Refusal.nothing_before
    :move_earlier => splice(parts, at - 1, 2, [parts[at], parts[at - 1]], [at - 1])
    :move_later if at == parts.size - 1 => fail Refusal.nothing_after
    :move_later => splice(parts, at, 2, [parts[at + 1], parts[at]], [at + 1])
    :indent => indent(parts, at)
    :outdent => fail Refusal.already_a_beat
  }
}

fn split(sound: Sound, pieces: Pieces) -> Body {
  :group(List.filled_by(pieces, i => if i == 0 {
    Part { body: :single(sound) }
  } else {
    echo(sound)
  }))
}

// A new part repeats its neighbor, but not its syllable.
fn echo(sound: Sound) -> Part {
  Part {
    body: :single(
      if sound is :note(note) { :note(part.Note { pitch: note.pitch }) } else { sound }
    ),
  }
}

fn first_sound(body: Body) -> Sound {
  claim result == sounds_under(body)[0]

  prove if body is :group(parts) {
    sounds_in(parts) == sounds_under(parts[0].body) + sounds_in(parts[1..])
  }

  match body {
    :single(sound) => sound
    :group(parts) => first_sound(parts[0].body)
  }
}

fn indent(parts: Parts, at: Int) -> Siblings {
  children = squeezed(parts[at - 1], parts[at])
  parent = Part { body: :group(children), weight: parts[at - 1].weight }
  splice(parts, at - 1, 2, [parent], [at - 1, children.size - 1])
}

// A beat leaves a rest behind it, so that the bar's other beats stay where they are. If a tie comes
// next it leaves a tie, since a rest would silence that.
fn indent_beat(beats: Parts, at: Int, is_tied_over: Bool) -> Siblings {
  claim if succeeds {
    later = sounds_in(beats[at + 1..])
    left: Sound = if later.first() == :tie or (later.is_empty() and is_tied_over) {
      :tie
    } else {
      :rest
    }

    sounds_in(result.parts) == sounds_in(beats[..at + 1]) + [left] + later
  }

  claim if can_join(beats, at, part.max_levels - 1) and are_within(beats, part.max_levels) {
    succeeds and are_within(result.parts, part.max_levels)
  }

  if not 0 <= at < beats.size { fail Refusal.no_such_part }
  if at == 0 { fail Refusal.nothing_before }
  children = squeezed(beats[at - 1], beats[at])
  is_held = if beats.get(at + 1) is some(next) {
    first_sound(next.body) is :tie
  } else {
    is_tied_over
  }

  left_behind: Sound = if is_held { :tie } else { :rest }
  parts = with_body(with_body(beats, at - 1, :group(children)), at, :single(left_behind))
  Siblings { parts, path: [at - 1, children.size - 1] }
}

// Returns what `parent` holds once `newcomer` has joined it.
fn squeezed(parent: Part, newcomer: Part) -> Parts {
  :group(children) = parent.body else return [parent, newcomer]
  Parts.of(children + [newcomer]) else fail Refusal.too_many_parts
}

// The notes stay in the order that they're sung, so a part that leaves from the middle of its
// parent cuts that in two.
fn outdent(parts: Parts, parent: Int, children: Parts, at: Int) -> Siblings {
  require 0 <= parent < parts.size
  proved require parts[parent].body == :group(children)
  claim if succeeds {
    sounds_in(result.parts) == sounds_in(parts) and result.path.size > 0
  }

  claim every limit: Int {
    if can_outdent(parts, children, at) and are_within(parts, limit) {
      succeeds and are_within(result.parts, limit)
    }
  }

  leaver = children.get(at) else fail Refusal.no_such_part
  prove sounds_in(children)
    == sounds_in(children[..at]) + sounds_under(leaver.body) + sounds_in(children[at + 1..])
  earlier = gathered(children[..at], parts[parent].weight)
  later = gathered(children[at + 1..], parts[parent].weight)
  prove sounds_in(earlier + [leaver] + later) == sounds_in(children)
  prove sounds_in(parts[parent..parent + 1]) == sounds_in(children)
  splice(parts, parent, 1, earlier + [leaver] + later, [parent + earlier.size])
}

// Returns one part that holds the children, or nothing if there are none.
fn gathered(children: [Part], weight: Weight) -> List<Part> {
  if Parts.of(copy children) is some(parts) { [Part { body: body_of(parts), weight }] } else { [] }
}

// This undoes `indent_beat`. Making a new beat instead would shift all the others.
fn leave_beat(beats: Parts, beat: Int, at: Int) -> Siblings {
  claim if succeeds { sounds_in(result.parts).size < sounds_in(beats).size }
  claim if can_leave_beat(beats, beat, at) and are_within(beats, part.max_levels) {
    succeeds and are_within(result.parts, part.max_levels)
  }

  if not 0 <= beat < beats.size { fail Refusal.no_such_part }
  :group(children) = beats[beat].body else fail Refusal.no_such_part
  has_room = at == children.size - 1 and beats.get(beat + 1)?.body is some(:single(:rest | :tie))
  if not has_room { fail Refusal.no_room_outside }

  remaining = Parts.of(copy children[..at]) else fail Refusal.already_a_beat
  parts = with_body(with_body(beats, beat, body_of(remaining)), beat + 1, children[at].body)
  Siblings { parts, path: [beat + 1] }
}

// An only child has all of its parent's time, so it takes its parent's place.
fn body_of(children: Parts) -> Body {
  if children.size == 1 { children[0].body } else { :group(children) }
}

fn with_body(take parts: Parts, at: Int, take body: Body) -> Parts {
  require 0 <= at < parts.size
  claim sounds_in(result)
    == sounds_in((old parts)[..at]) + sounds_under(old body) + sounds_in((old parts)[at + 1..])
  claim sounds_in(old parts)
    == sounds_in((old parts)[..at])
      + sounds_under((old parts)[at].body)
      + sounds_in((old parts)[at + 1..])

  parts[at].body = body
  parts
}

// Replaces `count` parts, from position `at` on.
fn splice(parts: Parts, at: Int, count: Int, new_parts: [Part], path: [Int]) -> Siblings {
  require 0 <= at <= at + count <= parts.size
  claim if succeeds {
    sounds_in(result.parts)
      == sounds_in(parts[..at]) + sounds_in(new_parts) + sounds_in(parts[at + count..])
  }

  spliced = Parts.of(parts[..at] + new_parts + parts[at + count..]) else fail Refusal.too_many_parts
  Siblings { parts: spliced, path }
}
