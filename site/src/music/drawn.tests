// Draws lines and songs that go right up to the limits. Stet's own generator keeps a recursive
// type small, and its voices would seldom meet.
import random
import ./figures { figures_of }
import ./layout
import ./part { Line, Note, Part, Sound, levels, sound_count }
import ./score
import ./solfa { Degree, Pitch, SongKey }
import ./song { Bar, Song }

fn draw_sound(edit rng: random.Rng) -> Sound {
  pitch = Pitch { degree: Degree.all[rng.below(Degree.all.size)], octave: rng.below(5) - 2 }
  match rng.below(4) {
    0 => :rest
    1 => :tie
    else => :note(Note { pitch, syllable: "la{rng.below(1000)}" })
  }
}

// `room` is how many more sounds the line can take.
fn draw_parts(edit rng: random.Rng, levels_left: Int, edit room: Int) -> List<Part> {
  count = 1 + min(rng.below([2, 3, 4, 12][rng.below(4)]), room)
  heaviest = [1, 1, 2, 8][rng.below(4)]
  room -= count - 1
  var parts = List<Part>()
  for _ in 0..count {
    parts.push(Part {
      weight: 1 + rng.below(heaviest),
      body: if levels_left > 1 and rng.below(2) == 0 {
        :group(draw_parts(edit rng, levels_left - 1, edit room))
      } else {
        :single(draw_sound(edit rng))
      },
    })
  }

  parts
}

pub fn draw_line(edit rng: random.Rng, most_levels: Int) -> Line {
  var room = 95
  Line { beats: draw_parts(edit rng, most_levels, edit room) }
}

// Gives much the same rhythm new sounds, and often spells its times with other weights.
fn vary(edit rng: random.Rng, parts: [Part]) -> List<Part> {
  factor = 1 + rng.below(8 / (parts.map(part => Int(part.weight)).max() else 1))
  var varied = List<Part>()
  for part in parts {
    varied.push(Part {
      weight: part.weight * factor,
      body: if part.body is :group(inner) and rng.below(4) > 0 {
        :group(vary(edit rng, inner))
      } else {
        :single(draw_sound(edit rng))
      },
    })
  }

  varied
}

pub fn draw_song(seed: u64) -> Song {
  var rng = random.new(seed), bars = List<Bar>()
  most_levels = min(1 + rng.below(6), 4)
  for _ in 0..1 + rng.below(4) {
    theme = draw_line(edit rng, most_levels)
    var lines = List<Line>()
    for _ in 0..4 {
      lines.push(match rng.below(6) {
        0 => Line { beats: [Part { body: :single(:tie) }] }
        1 => draw_line(edit rng, most_levels)
        else => Line { beats: vary(edit rng, theme.beats) }
      })
    }

    bars.push(Bar { steps: 1 + rng.below(12), lines })
  }

  Song { key: SongKey.all[rng.below(12)], tempo: 20 + rng.below(141), bars }
}

// Four voices are seldom all silent, so here the leader sings alone, and misses some whole bars.
pub fn draw_solo(seed: u64) -> Song {
  var rng = random.new(seed), bars = List<Bar>()
  for _ in 0..1 + rng.below(8) {
    var bar = Bar.silent(1 + rng.below([2, 12][rng.below(2)]))
    most_levels = 1 + rng.below(4)
    if rng.below(4) > 0 { bar.lines[0] = draw_line(edit rng, most_levels) }
    bars.push(bar)
  }

  Song { tempo: 20 + rng.below(141), bars }
}

// Beats seldom fall on the steps by chance, so here each bar's steps fit one of its voices' beats.
pub fn draw_in_step(seed: u64) -> Song {
  var song = draw_song(seed), rng = random.new(seed)
  for edit bar in song.bars {
    shares = bar.lines[rng.below(4)].beats.sum(beat => Int(beat.weight))
    if shares <= 12 { bar.steps = shares * (1 + rng.below(min(12 / shares, 2))) }
  }

  song
}

test "the songs that are drawn in step have figures of every kind" {
  bars = List
    .filled_by(400, seed => score.score_of(draw_in_step(u64(seed)).bars))
    .flat_map(scored => scored)
  cut = bars.filter(bar => figures_of(bar).size > 1)
  figures = cut.flat_map(figures_of)
  expect cut.size >= 100 and cut.count(bar => bar.pulses is none) >= 10
  expect figures.count(it => it.steps() > 1) >= 20 and figures.count(it => it.pulses is none) >= 10
}

test "the songs that are drawn reach every limit of an outline" {
  songs = List.filled_by(200, seed => draw_song(u64(seed)))
  lines = songs.flat_map(song => song.bars.flat_map(bar => bar.lines))
  groups = lines.flat_map(line => layout.groups_of(line))
  expect lines.any(line => levels(line.beats) == 4 and sound_count(line.beats) == 96)
  expect groups.any(
    group => group.path.size == 3 and group.weights.size == 12 and group.weights.has(8)
  )

  // Voices meet deep inside a beat, and pulses come on both sides of the limit.
  scores = songs.map(song => score.score_of(song.bars))
  bars = scores.flat_map(scored => scored)
  expect bars.any(bar => bar.entries.any(entry => entry.time.in_lowest_terms().bottom > 10_000))
  expect bars.count(bar => bar.pulses is none) >= 10
  expect bars.count(bar => (bar.pulses else 0) > 1000) >= 10
  expect scores.count(scored => scored.size > 1 and score.common_pulse(scored) is not none) >= 10
  expect scores.any(
    scored => scored.all(bar => bar.pulses is not none) and score.common_pulse(scored) is none
  )
}
