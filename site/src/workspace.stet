// The song that's open, and the composer's place in it.
import widgets/toasts
import ./music/edits { Edit }
import ./music/part { Note, Sound, Syllable, part_at }
import ./music/samples
import ./music/score { score_of }
import ./music/solfa { Pitch }
import ./music/song { Voice }

pub data Cursor { bar: Int = 0, voice: Voice = :leader, path: List<Int> = [0] }

// Whether `other` is this part, or is inside it.
pub fn Cursor.holds(self, other: Cursor) -> Bool {
  is_same_line = @bar == other.bar and @voice == other.voice
  is_same_line and other.path.size >= @path.size and other.path[..@path.size] == @path
}

pub var song = samples.wozani()
pub var cursor = Cursor {}

pub live score = score_of(@song.bars)
pub live bar = @score[@cursor.bar]
pub live line = @song.bars[@cursor.bar].line(@cursor.voice)

pub live note: Note? = match part_at(@line.beats, @cursor.path)?.body {
  some(:single(:note(found))) => found
  else => none
}

pub fn select(place: Cursor) { @cursor = place }

pub fn select_path(path: [Int]) { @cursor.path = path }

// Edits the part at the cursor, or says why it can't.
pub fn edit_part(change: Edit) {
  edited = edits.apply(@line, @cursor.path, change) catch refusal {
    return toasts.show(refusal.message)
  }

  @song.bars[@cursor.bar].lines[Int(@cursor.voice)] = edited.line
  @cursor.path = edited.path
}

pub fn write_pitch(pitch: Pitch) {
  edit_part(:write(:note(Note { pitch, syllable: @note?.syllable else "" })))
}

// A rest or a tie that's given a syllable becomes a doh.
pub fn write_syllable(syllable: Syllable) {
  edit_part(:write(:note(Note { pitch: @note?.pitch else Pitch { degree: :d }, syllable })))
}
