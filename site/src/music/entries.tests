import ./layout { cells_of }
import ./shorthand { read_line }

fn entries_in(lines: [Str]) -> List<Text> {
  entries = shared_entries(lines.map(text => cells_of(read_line(text))))
  entries.map(entry => "{entry.time.label()} {entry.voices.map(voice => voice.name).join(" ")}")
}

test "three against two meet only at the start" {
  expect entries_in(["s s s", ".", ".", "d d"]) == ["0 leader bass"]
}

test "equal times meet, however each voice came to them" {
  expect entries_in([". s s", ". (. m .) .", "(. s . .) (s s .)", "(. . d) d"])
    == ["1/3 leader bass", "1/2 tenor bass", "2/3 leader tenor"]
}

test "a near miss isn't an entry" {
  // These begin at 5/13 and 3/8, a hundredth of a bar apart.
  expect entries_in([".*5 s*8", ".*3 m*5", ".", "."]).is_empty()
}

test "rests and ties don't enter" {
  expect entries_in(["s s", "m -", ". .", "- ."]) == ["0 leader alto"]
}

test "entries come in the order that they're sung" {
  expect entries_in([".*3 s", ".*3 m", ". s*3", ". d*3"]) == ["1/4 tenor bass", "3/4 leader alto"]
}
