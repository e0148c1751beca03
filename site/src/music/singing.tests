import ./cases { finest_beginning, finest_ending }
import ./layout { cells_of }
import ./shorthand { read_line }

fn describe(interval: Interval) -> Text { "{interval.from.label()} to {interval.to.label()}" }

fn tones_in(text: Str, held_over: Pitch? = none) -> List<Tone> {
  tones_of(cells_of(read_line(text)), held_over)
}

fn gaps_in(lines: [Str]) -> List<Text> {
  gaps_between(lines.flat_map(text => tones_in(text)).map(tone => tone.interval)).map(describe)
}

test "a tie lengthens a note, and is silent after a rest" {
  expect tones_in("d - . - r r").map(tone => describe(tone.interval))
    == ["0 to 1/3", "2/3 to 5/6", "5/6 to 1"]
}

test "a tie at the start of a bar holds what was being sung, if anything was" {
  soh = Pitch { degree: :s }
  expect tones_in("- - d", held_over: soh).map(tone => (tone.pitch.label(), tone.is_held_over))
    == [("s", true), ("d", false)]
  expect tones_in("- - d").map(tone => describe(tone.interval)) == ["2/3 to 1"]
}

test "a gap is where every voice's rests overlap" {
  expect gaps_in(["s . s", "d .", "(m .) (. m)"]) == ["1/2 to 2/3"]
  expect gaps_in([". s .", ". d . ."]) == ["0 to 1/4", "2/3 to 1"]
  expect gaps_in([". .", ". . ."]) == ["0 to 1"]
}

test "there's no gap while a voice holds a tie, or where rests only touch" {
  expect gaps_in(["s -", "d ."]).is_empty()
  expect gaps_in(["s .", ". d"]).is_empty()
}

test "a gap between two heavily weighted notes can be measured in pulses" {
  sung = [finest_beginning(), finest_ending()]
  gaps = gaps_between(sung.flat_map(text => tones_in(text)).map(tone => tone.interval))
  expect gaps.map(gap => gap.length().times(20_736).label()) == ["20734"]
}
