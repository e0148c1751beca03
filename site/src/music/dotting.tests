import ./shorthand { read_line }

fn dotted(text: Str, path: [Int]) -> Line { Line { beats: dot(read_line(text), path) } }

test "a dot takes its time from the next note or rest" {
  expect dotted("(d:ham- r:ba) m:we", [0, 0]) == read_line("(d:ham-*3 r:ba) m:we")
  expect dotted("(d r m f) s", [0, 1]) == read_line("(d*2 r*3 m f*2) s")
  expect dotted("(d r*2) s", [0, 0]) == read_line("(d r) s")
  expect dotted("(d:A- .) r:men", [0, 0]) == read_line("(d:A-*3 .) r:men")
  expect dotted("d . m f", [0]) == read_line("d*3 . m*2 f*2")
}

test "the next note can be at another level" {
  expect dotted("((d r) m) s", [0, 0, 1]) == read_line("((d*2 r*3)*5 m*3) s")
  expect dotted("(d (r*3 m)) s", [0, 0]) == read_line("(d*3 (r m)) s")
  expect dotted("((d r) (m f)) s", [0, 0, 1]) == read_line("((d*2 r*3)*5 (m f*2)*3) s")
}

test "only a division whose parts have new lengths gets the smallest weights" {
  expect dotted("(d*2 r*2 (m*4 f*4)*2)*6 s*6", [0, 0]) == read_line("(d*3 r (m*4 f*4)*2)*6 s*6")
}

test "a group of one keeps its row" {
  expect dotted("((d*4) (r*2) (m*2))", [0, 0, 0]) == read_line("((d)*3 (r) (m*2)*2)")
}

test "a beat's last part takes time from a rest in the next beat, but never from a note" {
  expect dotted("(d r) .", [0, 1]) == read_line("(d*2 r*3)*5 .*3")
  expect dotted("(d r) (. m)", [0, 1]) == read_line("(d*2 r*3)*5 (. m*2)*3")
  expect dotted(each("(d r) s", "(d r) (s l)"), [0, 1]) fails Refusal.shifts_next_beat
  expect dotted("(d (r m)) s", [0, 1, 1]) fails Refusal.shifts_next_beat
}

test "a whole beat takes time from the next beat's note" {
  expect dotted("d r m", [0]) == read_line("d*3 r m*2")
  expect dotted("d (r*3 m)", [0]) == read_line("d*3 (r m)")
}

test "a dot that can't be made is refused for its own reason" {
  expect dotted(each("(. r) s", "(- r) s", "((d r) m) s"), [0, 0]) fails Refusal.not_a_note
  expect dotted(each("(d -) s", "(d (- r)) s", "(d) -"), [0, 0]) fails Refusal.is_tied
  expect dotted("(d r) s", [1]) fails Refusal.ends_bar
  expect dotted(each("(d*2 r) s", "(d*3 r) s", "(d*2 r -) s"), [0, 0]) fails Refusal.note_too_short
  expect dotted("(d*2 .) s", [0, 0]) fails Refusal.rest_too_short
  expect dotted("(d*3 r*4) s", [0, 0]) fails Refusal.too_heavy
}

test "a dot can make a weight of 8, but not of 9 at any level" {
  expect dotted("(d r m*4)", [0, 0]) == read_line("(d*3 r m*8)")
  expect dotted("(d*2 r*2 m*8 f)", [0, 0]) == read_line("(d*3 r m*8 f)")
  expect dotted("(d r m*5)", [0, 0]) fails Refusal.too_heavy
  expect dotted("((d r) m*3)", [0, 0, 1]) fails Refusal.too_heavy
  expect dotted("((d r*3) m)", [0, 0, 1]) fails Refusal.too_heavy
}
