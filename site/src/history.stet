// Undo and Redo, and what makes one step for them.
import extra/undo
import ./library
import ./music/lineup { Lineup }
import ./music/song { Song }
import ./order
import ./workspace { Cursor }

const undo_steps = 200

data Snapshot { song: Song, lineup: Lineup, cursor: Cursor }

var steps = undo.History<Snapshot>.new(max_steps: undo_steps)

// All that she changes in one visit to a field is a single step. A visit ends when the focus moves,
// and only then becomes a step, so one that comes to nothing leaves no trace.
pub type Field = row(Cursor) | title | tempo
data Visit { field: Field, before: Snapshot }
var open_visit: Visit? = none
live has_visit_changed_song = @open_visit is some(it) and it.before.song != library.song

pub live can_undo = @steps.can_undo() or @has_visit_changed_song
pub live can_redo = @steps.can_redo() and not @has_visit_changed_song

// Call this just before the song changes. A change that's in no field is a step of its own.
pub fn begin_change(field: Field?) {
  if field is not none and field == @open_visit?.field { return }
  end_visit()
  visited = field else return @steps.record(snapshot())

  // Undo goes back to the row that changed, even if a press has already picked another.
  var before = snapshot()
  if visited is :row(place) { before.cursor = place }
  @open_visit = Visit { field: visited, before }
}

pub fn end_visit() {
  if @has_visit_changed_song and @open_visit is some(it) { @steps.record(it.before) }
  @open_visit = none
}

pub fn undo_step() {
  end_visit()
  var state = snapshot()
  if @steps.undo(edit state) { restore(state) }
}

pub fn redo_step() {
  end_visit()
  var state = snapshot()
  if @steps.redo(edit state) { restore(state) }
}

pub fn forget() {
  @steps.clear()
  @open_visit = none
}

fn snapshot() -> Snapshot {
  Snapshot { song: library.song, lineup: order.lineup, cursor: workspace.cursor }
}

fn restore(take state: Snapshot) {
  workspace.move_to(state.cursor, :restored(state.song.bars))
  library.save(state.song)
  order.restore(state.lineup)
}
