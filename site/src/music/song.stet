// A song, just as the composer writes it. Everything else is worked out from this.
import json { Json }
import ./part { Line, silence }
import ./solfa { SongKey }

// In sol-fa, the men's parts are written an octave above where they sound.
pub table Voice | label: Str | octave: Int {
  leader        | "Leader"   | 0
  alto          | "Alto"     | 0
  tenor         | "Tenor"    | -1
  bass          | "Bass"     | -1
}

pub const max_steps = 12
pub const max_bars = 100
pub const max_title_size = 80

// The choir's feet keep the steps, which set how long a bar lasts. Each voice cuts that time into
// beats of its own.
pub type Steps = Int where 1 <= it <= max_steps

// It's in steps a minute.
pub type Tempo = Int where 20 <= it <= 160

pub type Title = Text where it.char_count() <= max_title_size

// `lines` is in the order of `Voice.all`.
pub data Bar is Json { steps: Steps, lines: List<Line> } where lines.size == 4

pub data Song is Json { title: Title = "", key: SongKey = :f, tempo: Tempo = 66, bars: List<Bar> }
  where 1 <= bars.size <= max_bars

// Returns a bar in which every voice rests, with a beat on each step.
pub fn Bar.silent(steps: Steps) -> Bar {
  Bar { steps, lines: Voice.all.map(_ => Line { beats: List.filled(steps, silence) }) }
}

pub fn Bar.line(self, voice: Voice) -> edit Line { @lines[Int(voice)] }

// This is how a song is kept, both in the browser and in a file.
pub fn Song.to_text(self) -> Text {
  json.encode_deep(self) catch _ { panic("an outline is only four levels deep") }
}

pub fn Song.from_text(text: Str) -> Song? { json.try_decode<Song>(text) }
