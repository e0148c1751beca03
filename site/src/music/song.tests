import ./samples
import ./shorthand { read_bar }

expect Song.from_text(samples.wozani().to_text()) == samples.wozani()

test "a song that was saved by the first version can still be read" {
  note = `{"note":{"pitch":{"degree":"s","octave":-1},"syllable":"za"}}`
  group = `{"group":[{"body":{"single":` + note + `},"weight":2},{"body":{"single":"tie"}}]}`
  line = `{"beats":[{"body":` + group + `},{"body":{"single":"rest"}}]}`
  bar = `{"steps":3,"lines":[` + List.filled(4, line).join(",") + `]}`
  expect Song.from_text(`{"title":"Woza","key":"b_flat","tempo":80,"bars":[` + bar + `]}`)
    == Song { title: "Woza", key: :b_flat, tempo: 80, bars: [read_bar(3, ["(s,:za*2 -) ."; 4])] }
}
