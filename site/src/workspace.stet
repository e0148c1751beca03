// The song that's open, and the composer's place in it.
import ./music/samples
import ./music/score { score_of }
import ./music/song { Voice }

pub data Cursor { bar: Int = 0, voice: Voice = :leader, path: List<Int> = [0] }

pub var song = samples.wozani()
pub var cursor = Cursor {}

pub live score = score_of(@song.bars)

pub fn select(place: Cursor) { @cursor = place }

// Whether `other` is this part, or is inside it.
pub fn Cursor.holds(self, other: Cursor) -> Bool {
  @bar == other.bar
    and @voice == other.voice
    and other.path.size >= @path.size
    and other.path[..@path.size] == @path
}
