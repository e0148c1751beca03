// The composer's place in the open song, and the score that the views show.
import ./library
import ./music/breaths { breaths_in }
import ./music/part { Note, part_at }
import ./music/score { score_of }
import ./music/song { Song, Voice }
import ./pick

pub data Cursor { bar: Int = 0, voice: Voice = :leader, path: List<Int> = [0] }

fn Cursor.is_in(self, music: Song) -> Bool {
  music.bars.get(@bar) is some(found) and part_at(found.line(@voice).beats, @path) is not none
}

// Whether `other` is this part, or is inside it.
pub fn Cursor.holds(self, other: Cursor) -> Bool {
  is_same_line = @bar == other.bar and @voice == other.voice
  is_same_line and other.path.size >= @path.size and other.path[..@path.size] == @path
}

// Another tab may take away the part that was chosen here.
var chosen = Cursor {}
pub live cursor = if @chosen.is_in(library.song) { @chosen } else { Cursor {} }

// The chart brings the cursor into view whenever this goes up. It does so even when she picks the
// same part again, since she may have scrolled away.
pub var times_shown = 0

pub live score = score_of(library.song.bars)
pub live breaths_by_bar = @score.map(scored => breaths_in(@score, scored.index, library.song.tempo))
pub live bar = @score[@cursor.bar]
pub live line = library.song.bars[@cursor.bar].line(@cursor.voice)

pub live note: Note? = match part_at(@line.beats, @cursor.path)?.body {
  some(:single(:note(found))) => found
  else => none
}

// If the song is changing too, call this first.
pub fn move_to(take place: Cursor, move: pick.Move) {
  pick.follow(place.bar, move)
  @chosen = place
}

pub fn select(place: Cursor) {
  move_to(place, :selected)
  show_cursor()
}

pub fn show_cursor() { @times_shown += 1 }

pub fn select_path(path: [Int]) { select(Cursor { ..@cursor, path }) }
