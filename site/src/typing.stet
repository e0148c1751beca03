// Typing in a note's field. The song follows the text while it's a note or a tie. A mistake puts
// the row back at once, so the start of one is never left in the song.
import widgets/toasts
import ./editing
import ./history
import ./music/part { Line, Note, Sound }
import ./music/solfa { Pitch }
import ./workspace { Cursor }

// What she has typed since she entered the field, and what the row had before that.
data Draft {
  place: Cursor,
  text: Text,
  before: Sound,
  // An emptied field only becomes a rest when it's left. Until then the row has this, which is what
  // it had before she began to erase it.
  unerased: Sound,
  // The voice's line, as her last key left it.
  line: Line,
}

var draft: Draft? = none

pub live is_emptied = @draft is some(typed) and typed.text.is_blank()

pub live is_mistyped =
  @draft is some(typed) and not @is_emptied and read_sound(typed.text, typed.before) is none

pub live is_unfinished = @is_emptied or @is_mistyped

// The field of the part at `path` shows this in place of what the song has.
pub fn unfinished_text(path: [Int]) -> Text? {
  if @is_unfinished and @draft?.place.path == path { @draft?.text } else { none }
}

// After any other change, the draft's row may be showing a different part.
task drop_draft {
  restart on workspace.line, workspace.cursor.bar, workspace.cursor.voice

  typed = @draft else return
  is_same_line =
    typed.place.bar == workspace.cursor.bar and typed.place.voice == workspace.cursor.voice
  if not is_same_line or typed.line != workspace.line { @draft = none }
}

// Returns the note or tie that `text` makes of a row that had `before`.
fn read_sound(text: Str, before: Sound) -> Sound? {
  if text.trim() == "-" { return :tie }
  :note(Note {
    pitch: try Pitch.parse(text),
    syllable: if before is :note(note) { note.syllable } else { "" },
  })
}

// `shown` is what the picked row has now.
pub fn type_note(text: Str, shown: Sound, is_erasing: Bool) {
  (before, unerased) = copy (@draft?.before else shown, @draft?.unerased else shown)
  sound: Sound = if text.is_blank() { unerased } else { read_sound(text, before) else before }
  editing.type_sound(sound)
  @draft = Draft {
    place: workspace.cursor,
    text,
    before,
    unerased: if is_erasing { unerased } else { sound },
    line: workspace.line,
  }
}

// Leaves the draft's row with `sound`, and ends that step to undo.
fn close_draft(take sound: Sound) {
  typed = @draft.take() else return

  // A press on another row has already picked that one.
  picked = copy workspace.cursor
  workspace.select(typed.place)
  editing.type_sound(sound)
  workspace.select(picked)
  history.end_visit()
}

pub fn leave_note() {
  if @is_emptied { return close_draft(:rest) }
  if @is_mistyped { return refuse() }
  if @draft.take() is not none { history.end_visit() }
}

// Gives the row back what it had before she typed in it.
pub fn take_back() { close_draft(@draft?.before else return) }

// The same, with a message if that was a mistake.
pub fn refuse() {
  if @is_mistyped and @draft is some(typed) {
    toasts.show("“{typed.text.trim()}” isn’t a note or a tie, so the row is as it was.")
  }

  take_back()
}

// Puts an emptied note back, so that leaving its field won't make it a rest.
pub fn refill_note() {
  if @is_emptied { close_draft(@draft?.unerased else return) }
}
