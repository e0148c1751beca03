// Bars are only added and deleted here, so the lineup that the player follows stays in step with
// the song.
import ./editing
import ./library
import ./music/lineup { Lineup }
import ./music/song { Bar }
import ./workspace { Cursor }

pub var lineup = Lineup()

pub fn insert_bar(added: Bar, position: Int) {
  next = Cursor { bar: position, voice: workspace.cursor.voice }
  editing.revise(library.song.with_bar(position, added), next)
  @lineup.insert(position)
}

pub fn delete_bar(position: Int) {
  next = Cursor { bar: min(position, library.song.bars.size - 2), voice: workspace.cursor.voice }
  editing.revise(library.song.without_bar(position), next)
  @lineup.remove(position)
}

// Undo and Redo bring back the lineup that went with the song.
pub fn restore(saved: Lineup) { @lineup.restore(saved) }
