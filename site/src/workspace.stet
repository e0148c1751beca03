// The song that's open, and the composer's place in it.
import extra/undo
import widgets/toasts
import ./library
import ./music/breaths { breaths_in }
import ./music/edits { Edit }
import ./music/lineup { Lineup }
import ./music/part { Note, Sound, Syllable, part_at }
import ./music/score { score_of }
import ./music/shifts { shifts_other_notes }
import ./music/solfa { Pitch }
import ./music/song { Bar, Song, Voice }
import ./pick

pub data Cursor { bar: Int = 0, voice: Voice = :leader, path: List<Int> = [0] }

fn Cursor.is_in(self, music: Song) -> Bool {
  music.bars.get(@bar) is some(found) and part_at(found.line(@voice).beats, @path) is not none
}

// Whether `other` is this part, or is inside it.
pub fn Cursor.holds(self, other: Cursor) -> Bool {
  is_same_line = @bar == other.bar and @voice == other.voice
  is_same_line and other.path.size >= @path.size and other.path[..@path.size] == @path
}

// Another tab may take away the part that was chosen here.
var chosen = Cursor {}
pub live cursor = if @chosen.is_in(library.song) { @chosen } else { Cursor {} }

// This goes up even when she picks the same part again, which she may have scrolled away from.
pub var times_chosen = 0

pub var lineup = Lineup()

data Snapshot { song: Song, lineup: Lineup, cursor: Cursor }

const undo_steps = 200

var history = undo.History<Snapshot>.new(max_steps: undo_steps)

// A run of changes to one row, the title or the tempo is a single step to undo. It ends when the
// focus moves, and only then goes into the history, so one that comes to nothing leaves no trace.
pub type Retouch = row(Cursor) | title | tempo
data Retouching { retouch: Retouch, before: Snapshot }
var retouching: Retouching? = none
live is_retouched = @retouching is some(it) and it.before.song != library.song

pub fn end_retouch() {
  if @is_retouched and @retouching is some(it) { @history.record(it.before) }
  @retouching = none
}

pub live can_undo = @history.can_undo() or @is_retouched
pub live can_redo = @history.can_redo() and not @is_retouched

pub live score = score_of(library.song.bars)
pub live breaths_by_bar = @score.map(scored => breaths_in(@score, scored.index, library.song.tempo))
pub live bar = @score[@cursor.bar]
pub live line = library.song.bars[@cursor.bar].line(@cursor.voice)

pub live note: Note? = match part_at(@line.beats, @cursor.path)?.body {
  some(:single(:note(found))) => found
  else => none
}

// If the song is changing too, call this first.
pub fn move_to(take place: Cursor, move: pick.Move) {
  pick.follow(place.bar, move)
  @chosen = place
}

pub fn select(place: Cursor) {
  move_to(place, :selected)
  @times_chosen += 1
}

pub fn select_path(path: [Int]) { select(Cursor { ..@cursor, path }) }

pub fn forget_history() {
  @history.clear()
  @retouching = none
}

// Every change to the song goes through here.
pub fn revise(revised: Song, take place: Cursor, retouch: Retouch? = none) {
  is_changed = revised != library.song
  if is_changed and (retouch is none or retouch != @retouching?.retouch) { begin_step(retouch) }
  move_to(place, :edited(revised.bars))
  if is_changed { library.save(revised) }
}

// Bars are only added and deleted by these two, which keep the lineup in step with the song.
pub fn insert_bar(added: Bar, position: Int) {
  revise(library.song.with_bar(position, added), Cursor { bar: position, voice: @cursor.voice })
  @lineup.insert(position)
}

pub fn delete_bar(position: Int) {
  next = Cursor { bar: min(position, library.song.bars.size - 2), voice: @cursor.voice }
  revise(library.song.without_bar(position), next)
  @lineup.remove(position)
}

fn begin_step(retouch: Retouch?) {
  end_retouch()
  if retouch is some(kind) {
    @retouching = Retouching { retouch: kind, before: snapshot() }
  } else {
    @history.record(snapshot())
  }
}

fn snapshot() -> Snapshot {
  Snapshot { song: library.song, lineup: @lineup, cursor: @cursor }
}

fn restore(take state: Snapshot) {
  move_to(state.cursor, :restored(state.song.bars))
  library.save(state.song)
  @lineup.restore(state.lineup)
}

pub fn undo_change() {
  end_retouch()
  var state = snapshot()
  if @history.undo(edit state) { restore(state) }
}

pub fn redo_change() {
  end_retouch()
  var state = snapshot()
  if @history.redo(edit state) { restore(state) }
}

// Edits the part at the cursor, or says why it can't.
pub fn edit_part(change: Edit, retouch: Retouch? = none) {
  claim before revise(revised, _, _) {
    last edits.apply_to_song returned edited and revised == edited.song
  }

  edited = edits.apply_to_song(
    library.song, @cursor.bar, @cursor.voice, @cursor.path, change,
  ) catch refusal {
    return toasts.show(refusal.message)
  }

  new_line = edited.song.bars[@cursor.bar].line(@cursor.voice)
  held_over = @bar.lane(@cursor.voice).held_over
  if shifts_other_notes(@line, new_line, @cursor.path[0], change, held_over) {
    toasts.show("This voice's other notes in the bar have moved. Undo puts them back.")
  }

  revise(edited.song, Cursor { ..@cursor, path: edited.path }, retouch)
}

// All that's typed in a row's fields goes through here, whatever it makes of the row.
pub fn type_sound(sound: Sound) { edit_part(:write(sound), retouch: :row(@cursor)) }

pub fn write_pitch(pitch: Pitch) {
  if @note is some(before) {
    edit_part(:write(:note(Note { ..before, pitch })), retouch: :row(@cursor))
  } else {
    edit_part(:write(:note(Note { pitch })))
  }
}

// A rest or a tie that's given a syllable becomes a doh.
pub fn type_syllable(syllable: Syllable) {
  type_sound(:note(Note { pitch: @note?.pitch else Pitch { degree: :d }, syllable }))
}
