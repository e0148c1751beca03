import ./drawn { draw_song }
import ./samples
import ./shorthand { read_bar }

expect Song.from_text(samples.wozani().to_text()) == samples.wozani()

test "a song that was saved by the first version can still be read" {
  note = `{"note":{"pitch":{"degree":"s","octave":-1},"syllable":"za"}}`
  group = `{"group":[{"body":{"single":` + note + `},"weight":2},{"body":{"single":"tie"}}]}`
  line = `{"beats":[{"body":` + group + `},{"body":{"single":"rest"}}]}`
  bar = `{"steps":3,"lines":[` + List.filled(4, line).join(",") + `]}`
  expect Song.from_text(`{"title":"Woza","key":"b_flat","tempo":80,"bars":[` + bar + `]}`)
    == Song { title: "Woza", key: :b_flat, tempo: 80, bars: [read_bar(3, ["(s,:za*2 -) ."; 4])] }
}

const rest = `{"body":{"single":"rest"}}`

fn several(count: Int, item: Str) -> Text { List.filled(count, copy item).join(",") }

fn group_of(parts: Str) -> Text { `{"body":{"group":[` + parts + `]}}` }

fn nested(levels: Int) -> Text {
  if levels == 1 { rest } else { group_of(nested(levels - 1)) }
}

fn file_with(beats: Str, steps: Int = 1, voices: Int = 4, bars: Int = 1) -> Text {
  bar = `{"steps":` + "{steps}" + `,"lines":[` + several(voices, `{"beats":[` + beats + `]}`) + `]}`
  `{"bars":[` + several(bars, bar) + `]}`
}

// Returns the least and the greatest count, up to 101, for which the file is read.
fn accepted(file: fn(Int) -> Text) -> (Int?, Int?) {
  counts = List.filled_by(102, n => Int(n)).filter(n => Song.from_text(file(n)) is not none)
  (counts.min(), counts.max())
}

test "a file is held to each of the limits, exactly" {
  expect accepted(n => file_with(rest, bars: n)) == (1, 100)
  expect accepted(n => file_with(rest, steps: n)) == (1, 12)
  expect accepted(n => file_with(rest, voices: n)) == (4, 4)
  expect accepted(n => file_with(several(n, rest))) == (1, 12)
  expect accepted(n => file_with(group_of(several(n, rest)))) == (1, 12)
  expect accepted(n => file_with(`{"body":{"single":"rest"},"weight":` + "{n}" + `}`)) == (1, 8)
  expect accepted(n => file_with(if n == 0 { "" } else { nested(n) })) == (1, 4)
  expect accepted(
    n => file_with(
      List.filled(n, rest).chunks(12).list().map(rests => group_of(rests.join(","))).join(",")
    )
  ) == (1, 96)
}

test "a file that's nested far too deep is refused, and doesn't use up the stack" {
  beats = `{"body":{"group":[`.repeat(100_000) + rest + `]}}`.repeat(100_000)
  expect Song.from_text(file_with(beats)) is none
}

test "any song reads back as it was saved" (seed: u64) {
  song = draw_song(seed)
  expect Song.from_text(song.to_text()) == song
}
