// Says what a change to a song leaves alone.
part of song

pub spec fn have_same_heading(a: Song, b: Song) -> Bool {
  a.title == b.title and a.key == b.key and a.tempo == b.tempo
}

// The songs are the same, apart from what one voice does in one bar.
pub spec fn differ_only_in(a: Song, b: Song, at: Int, voice: Voice) -> Bool {
  have_same_heading(a, b) and a.bars.size == b.bars.size and every i, bar in a.bars {
    b.bars[i].steps == bar.steps and every other: Voice {
      (i == at and other == voice) or identical(b.bars[i].line(other), bar.line(other))
    }
  }
}

pub spec fn is_blank(bar: Bar) -> Bool {
  every line in bar.lines {
    line.beats.size == bar.steps and every beat in line.beats { beat == silence }
  }
}
