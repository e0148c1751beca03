// Changes to the song that's open.
import widgets/toasts
import ./history { Field }
import ./library
import ./music/edits { Edit }
import ./music/part { Note, Sound, Syllable }
import ./music/shifts { shifts_other_notes }
import ./music/solfa { Pitch }
import ./music/song { Song }
import ./workspace { Cursor }

// Every change that she makes goes through here, apart from Undo and Redo. It leaves the cursor at
// `place`. With a `field`, it's part of her visit to that, and otherwise it's a step of its own.
pub fn revise(revised: Song, take place: Cursor, field: Field? = none) {
  is_changed = revised != library.song
  if is_changed { history.begin_change(field) }
  workspace.move_to(place, :edited(revised.bars))
  if is_changed { library.save(revised) }
}

// Edits the part at the cursor, as a step of its own.
pub fn edit_picked(change: Edit) { edit_part(workspace.cursor, change, none) }

// All that's typed in a row's fields goes through here, whatever it makes of the row.
pub fn type_sound(place: Cursor, sound: Sound) {
  edit_part(place, :local(:write(sound)), :row(place))
}

// Edits a part, or says why it can't. If the cursor is on the part, it goes where the edit says.
fn edit_part(place: Cursor, change: Edit, field: Field?) {
  claim before revise(revised, _, _) {
    last edits.apply_to_song returned edited and revised == edited.song
  }

  (bar, voice) = (place.bar, place.voice)
  edited = edits.apply_to_song(library.song, bar, voice, place.path, change) catch refusal {
    return toasts.show(refusal.message)
  }

  (old_line, new_line) = (library.song.bars[bar].line(voice), edited.song.bars[bar].line(voice))
  held_over = workspace.score[bar].lane(voice).held_over
  if shifts_other_notes(old_line, new_line, place.path[0], change, held_over) {
    toasts.show("This voice's other notes in the bar have moved. Undo puts them back.")
  }

  path = if place == workspace.cursor { edited.path } else { workspace.cursor.path }
  revise(edited.song, Cursor { ..workspace.cursor, path }, field)
}

// A note's pitch is changed as if in its field, so two presses of Octave up are one step. On a rest
// or a tie the key writes a new note, and that's a step of its own, just as Rest or Tie is.
pub fn write_pitch(pitch: Pitch) {
  if workspace.note is some(before) {
    type_sound(workspace.cursor, :note(Note { ..before, pitch }))
  } else {
    edit_picked(:local(:write(:note(Note { pitch }))))
  }
}

// A rest or a tie that's given a syllable becomes a doh.
pub fn type_syllable(syllable: Syllable) {
  pitch = workspace.note?.pitch else Pitch { degree: :d }
  type_sound(workspace.cursor, :note(Note { pitch, syllable }))
}
