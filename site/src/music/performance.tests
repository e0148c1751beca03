import ./score { score_of }
import ./shorthand { read_bar }

test "three against two is sung in the key, with the basses an octave down" {
  bars = score_of([read_bar(3, ["d m s", ".", ".", "d s,"])])
  expect notes_to_sing(bars, :d, 30, true).map(note => (note.midi, note.start, note.length))
    == [(62, 0.0, 2.0), (66, 2.0, 2.0), (69, 4.0, 2.0), (50, 0.0, 3.0), (45, 3.0, 3.0)]
  expect click_times(bars[0], 30) == [0.0, 1.0, 2.0, 3.0, 4.0, 5.0]
}

test "a note that's tied over bar lines is sung once" {
  bars = score_of([". s", "-", "- d", "-"].map(line => read_bar(2, [line, ".", ".", "."])))
  expect notes_to_sing(bars, :c, 60, true).map(note => (note.start, note.length)) == [(1.0, 4.0)]
  expect notes_to_sing(bars[1..], :c, 60, false).is_empty()
  expect notes_to_sing(bars[1..2], :c, 60, true).map(note => note.length) == [2.0]
}

test "a pulse that's too quick to hear is clicked in steps" {
  bars = score_of([read_bar(2, ["d d d d d d d", "d d d d d", ".", "."])])
  expect click_times(bars[0], 60) == [0.0, 1.0]
}
