// Changes to the song that's open.
import widgets/toasts
import ./history { Field }
import ./library
import ./music/edits { Edit }
import ./music/part { Note, Sound, Syllable }
import ./music/shifts { shifts_other_notes }
import ./music/solfa { Pitch }
import ./music/song { Song }
import ./workspace { Cursor }

// Every change that she makes goes through here, apart from Undo and Redo. It leaves the cursor at
// `place`. With a `field`, it's part of her visit to that, and otherwise it's a step of its own.
pub fn revise(revised: Song, take place: Cursor, field: Field? = none) {
  is_changed = revised != library.song
  if is_changed { history.note_change(field) }
  workspace.move_to(place, :edited(revised.bars))
  if is_changed { library.save(revised) }
}

// Edits the part at the cursor, or says why it can't.
pub fn edit_part(change: Edit, field: Field? = none) {
  claim before revise(revised, _, _) {
    last edits.apply_to_song returned edited and revised == edited.song
  }

  edited = edits.apply_to_song(
    library.song, workspace.cursor.bar, workspace.cursor.voice, workspace.cursor.path, change,
  ) catch refusal {
    return toasts.show(refusal.message)
  }

  new_line = edited.song.bars[workspace.cursor.bar].line(workspace.cursor.voice)
  held_over = workspace.bar.lane(workspace.cursor.voice).held_over
  if shifts_other_notes(workspace.line, new_line, workspace.cursor.path[0], change, held_over) {
    toasts.show("This voice's other notes in the bar have moved. Undo puts them back.")
  }

  revise(edited.song, Cursor { ..workspace.cursor, path: edited.path }, field)
}

// All that's typed in a row's fields goes through here, whatever it makes of the row.
pub fn type_sound(sound: Sound) { edit_part(:write(sound), field: :row(workspace.cursor)) }

// A note's pitch is changed as if in its field, so two presses of Octave up are one step. On a rest
// or a tie the key writes a new note, and that's a step of its own, just as Rest or Tie is.
pub fn write_pitch(pitch: Pitch) {
  if workspace.note is some(before) {
    type_sound(:note(Note { ..before, pitch }))
  } else {
    edit_part(:write(:note(Note { pitch })))
  }
}

// A rest or a tie that's given a syllable becomes a doh.
pub fn type_syllable(syllable: Syllable) {
  type_sound(:note(Note { pitch: workspace.note?.pitch else Pitch { degree: :d }, syllable }))
}
