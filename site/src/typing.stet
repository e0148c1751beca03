// Typing in a note's field. The song follows the text while it's a note or a tie. A mistake puts
// the row back at once, so the start of one is never left in the song.
import widgets/toasts
import ./editing
import ./history
import ./music/part { Line, Note, Sound }
import ./music/solfa { Pitch }
import ./workspace { Cursor }

// What she has typed since she entered the field, and what the row had before that.
data Draft {
  place: Cursor,
  text: Text,
  before: Sound,
  // An emptied field only becomes a rest when it's left. Until then the row has this, which is what
  // it had before she began to erase it.
  unerased: Sound,
  // The voice's line, as her last key left it.
  line: Line,
}

// The text is `readable` if it's a note or a tie.
type Reading = readable | emptied | mistyped

// What she can do while there's a draft.
pub type Exit =
  // She presses Enter, or the focus goes anywhere else, as it does after a press of any button.
  | leave_field
  // She presses one of the keypad's notes or octaves, which hasn't yet taken the focus.
  | pitch_key
  | undo_key
  | other_shortcut

type Outcome = stay_open | keep_text | make_rest | unerase | revert | revert_and_say

// What becomes of a half-typed note. The views only say which exit she took.
table outcome_of(reading: Reading, exit: Exit) -> Outcome {
  :readable | :leave_field                    => :keep_text
  :readable | _                               => :stay_open
  :emptied  | :leave_field                    => :make_rest
  :emptied  | :pitch_key                      => :unerase
  :emptied  | :undo_key or :other_shortcut    => :revert
  :mistyped | :leave_field or :other_shortcut => :revert_and_say
  :mistyped | :pitch_key                      => :stay_open
  :mistyped | :undo_key                       => :revert
}

var draft: Draft? = none

live reading: Reading? = @draft.map(reading_of)

pub live is_mistyped = @reading == :mistyped

// Whether the Undo button has anything to do. Pressing it leaves the field first, which makes an
// emptied note a rest, and so adds a step.
pub live can_undo = history.can_undo or @reading == :emptied

// The field of the part at `path` shows this in place of what the song has.
pub fn unfinished_text(path: [Int]) -> Text? {
  if @reading != :readable and @draft?.place.path == path { @draft?.text } else { none }
}

fn reading_of(typed: Draft) -> Reading {
  if typed.text.is_blank() { return :emptied }
  if read_sound(typed.text, typed.before) is none { :mistyped } else { :readable }
}

// Returns the note or tie that `text` makes of a row that had `before`.
fn read_sound(text: Str, before: Sound) -> Sound? {
  if text.trim() == "-" { return :tie }
  :note(Note {
    pitch: try Pitch.parse(text),
    syllable: if before is :note(note) { note.syllable } else { "" },
  })
}

// `shown` is what the picked row has now.
pub fn type_note(text: Str, shown: Sound, is_erasing: Bool) {
  (before, unerased) = copy (@draft?.before else shown, @draft?.unerased else shown)
  sound: Sound = if text.is_blank() { unerased } else { read_sound(text, before) else before }
  editing.type_sound(workspace.cursor, sound)
  @draft = Draft {
    place: workspace.cursor,
    text,
    before,
    unerased: if is_erasing { unerased } else { sound },
    line: workspace.line,
  }
}

// Returns whether that closed a draft.
pub fn exit_by(exit: Exit) -> ignorable Bool {
  typed = copy @draft else return false
  match outcome_of(reading_of(typed), exit) {
    :stay_open => return false
    :keep_text => {}
    :make_rest => rewrite_row(typed, :rest)
    :unerase => rewrite_row(typed, typed.unerased)
    :revert => rewrite_row(typed, typed.before)
    :revert_and_say => {
      toasts.show("“{typed.text.trim()}” isn’t a note or a tie, so the row is as it was.")
      rewrite_row(typed, typed.before)
    }
  }

  @draft = none
  history.end_visit()
  true
}

// The row may no longer be the picked one, since a press on another picks that before the blur.
fn rewrite_row(typed: Draft, sound: Sound) {
  editing.type_sound(typed.place, sound)
  workspace.show_cursor()
}

// After any other change, the draft's row may be showing a different part, so nothing is written.
task forget_stale_draft {
  restart on workspace.line, workspace.cursor.bar, workspace.cursor.voice

  typed = @draft else return
  is_same_line =
    typed.place.bar == workspace.cursor.bar and typed.place.voice == workspace.cursor.voice
  if not is_same_line or typed.line != workspace.line { @draft = none }
}
