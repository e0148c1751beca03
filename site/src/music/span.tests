fn bounds(spans: [Span]) -> List<Text> {
  spans.map(span => "{span.start().label()} to {span.end().label()}")
}

test "equal weights make equal shares" {
  expect bounds(whole_bar.divide([1, 1, 1])) == ["0 to 1/3", "1/3 to 2/3", "2/3 to 1"]
}

test "a share can be divided again, unevenly" {
  middle = whole_bar.divide([1, 1, 1])[1]
  expect bounds(middle.divide([3, 2])) == ["1/3 to 8/15", "8/15 to 2/3"]
  expect middle.divide([3, 2]).map(span => span.length().label()) == ["1/5", "2/15"]
}
