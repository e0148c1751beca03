import ./shorthand { read_line }

fn timing(text: Str) -> List<Text> {
  cells_of(read_line(text))
    .map(cell => "{cell.span.start().label()} for {cell.span.length().label()}")
}

test "parts share their parent's time by weight" {
  expect timing("(d r m) f") == ["0 for 1/6", "1/6 for 1/6", "1/3 for 1/6", "1/2 for 1/2"]
  expect timing("d (r*3 (m f))*2") == ["0 for 1/3", "1/3 for 1/2", "5/6 for 1/12", "11/12 for 1/12"]
}

test "cells and groups know their places in the outline" {
  line = read_line("d (r*3 (m f))*2")
  expect cells_of(line).map(cell => cell.path) == [[0], [1, 0], [1, 1, 0], [1, 1, 1]]
  groups = groups_of(line)
  expect groups.map(group => group.path) == [[1], [1, 1]]
  expect groups.map(group => group.weights) == [[3, 1], [1, 1]]
  expect groups.map(group => group.span.length().label()) == ["2/3", "1/6"]
}
