// A song, just as the composer writes it. Everything else is worked out from this.
part specs/song

import json { Json }
import ./part { Line, silence }
import ./solfa { SongKey }

// In sol-fa, the men's parts are written an octave above where they sound.
pub table Voice | label: Str | octave: Int {
  leader        | "Leader"   | 0
  alto          | "Alto"     | 0
  tenor         | "Tenor"    | -1
  bass          | "Bass"     | -1
}

pub const max_steps = 12
pub const max_bars = 100
pub const max_title_size = 80

// The choir's feet keep the steps, which set how long a bar lasts. Each voice cuts that time into
// beats of its own.
pub type Steps = Int where 1 <= it <= max_steps

// It's in steps a minute.
pub type Tempo = Int where 20 <= it <= 160

pub type Title = Text where it.char_count() <= max_title_size

// `lines` is in the order of `Voice.all`.
pub data Bar is Json { steps: Steps, lines: List<Line> } where lines.size == 4

pub data Song is Json { title: Title = "", key: SongKey = :f, tempo: Tempo = 66, bars: List<Bar> }
  where 1 <= bars.size <= max_bars

// Returns a bar in which every voice rests, with a beat on each step.
pub fn Bar.silent(steps: Steps) -> Bar {
  Bar { steps, lines: Voice.all.map(_ => Line { beats: List.filled(steps, silence) }) }
}

pub fn Bar.line(self, voice: Voice) -> edit Line { @lines[Int(voice)] }

pub fn Song.with_line(take self, at: Int, voice: Voice, line: Line) -> Song {
  require 0 <= at < @bars.size
  claim differ_only_in(old self, result, at, voice)
  claim identical(result.bars[at].line(voice), line)

  @bars[at].lines[Int(voice)] = line
  self
}

pub fn Song.with_bar(take self, at: Int, bar: Bar) -> Song {
  require 0 <= at <= @bars.size < max_bars
  claim have_same_heading(old self, result)
  claim identical(result.bars, (old @bars)[..at] + [bar] + (old @bars)[at..])

  @bars.insert(at, bar)
  self
}

pub fn Song.without_bar(take self, at: Int) -> Song {
  require 0 <= at < @bars.size and @bars.size > 1
  claim have_same_heading(old self, result)
  claim identical(result.bars, (old @bars)[..at] + (old @bars)[at + 1..])

  _ = @bars.remove(at)
  self
}

// A bar that hasn't been written in yet goes on having a beat on each step.
pub fn Song.with_steps(take self, at: Int, steps: Steps) -> Song {
  require 0 <= at < @bars.size
  claim have_same_heading(old self, result) and result.bars.size == old @bars.size
  claim every i, bar in old @bars { i == at or identical(result.bars[i], bar) }
  claim result.bars[at].steps == steps

  // Nothing that's been written is lost, and nothing is made up.
  claim result.bars[at].lines == (old @bars)[at].lines
    or (is_blank((old @bars)[at]) and is_blank(result.bars[at]))

  edit bar = @bars[at]
  if bar == Bar.silent(bar.steps) { bar = Bar.silent(steps) } else { bar.steps = steps }
  self
}

// This is how a song is kept, both in the browser and in a file.
pub fn Song.to_text(self) -> Text {
  json.encode_deep(self) catch _ { panic("an outline is only four levels deep") }
}

pub fn Song.from_text(text: Str) -> Song? { json.try_decode<Song>(text) }
