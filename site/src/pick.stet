// The figure that's picked, to be taught and looped, and how long a pick lasts.
import ./library
import ./music/figures { Figure, figure_with, figures_of }
import ./music/song { Bar }
import ./workspace { Cursor }

// An edit can cut the bar afresh, so a figure is remembered by its first step.
data Pick { song_id: Text, bar: Int, step: Int }
var remembered: Pick? = none

// Another tab's change isn't a `Move`, though it can take her to another bar or song. The pick
// doesn't apply there.
live first_step = if @remembered is some(it)
    and it.song_id == library.song_id
    and it.bar == workspace.cursor.bar {
  it.step
} else {
  0
}

pub live figure: Figure = figure_with(figures_of(workspace.bar), @first_step)

pub fn choose(bar: Int, chosen: Figure) {
  if bar != workspace.cursor.bar {
    workspace.select(Cursor { bar, voice: workspace.cursor.voice })
  }

  @remembered = Pick { song_id: library.song_id, bar, step: chosen.span.from }
}

// Why the cursor is being placed. An edit, an Undo or a Redo gives the song's new bars.
pub type Move = selected | edited([Bar]) | restored([Bar]) | opened

// Only this drops a pick. It's called just before the cursor and the song change.
pub fn follow(to_bar: Int, move: Move) {
  if not lasts_through(to_bar, move) { @remembered = none }
}

fn lasts_through(to_bar: Int, move: Move) -> Bool {
  old_bars = library.song.bars
  to_bar == workspace.cursor.bar and match move {
    :selected => true
    :opened => false

    // Adding or deleting a bar can put another at the same place.
    :edited(bars) => bars.size == old_bars.size

    // So can undoing that. But she may since have come back to a bar that it leaves where it is.
    :restored(bars) => bars.size == old_bars.size or bars[to_bar] == old_bars[to_bar]
  }
}
