import ./cases { duet, fine_bar, ordinary_bar, solo, three_then_four_bar }
import ./score { score_of }
import ./shorthand { read_bar }
import ./song { Bar }

test "three against two is sung in the key, with the basses an octave down" {
  bars = score_of([duet(3, "d m s", bass: "d s,")])
  expect notes_to_sing(bars, :d, 30, true).map(note => (note.midi, note.start, note.length))
    == [(62, 0.0, 2.0), (66, 2.0, 2.0), (69, 4.0, 2.0), (50, 0.0, 3.0), (45, 3.0, 3.0)]
  expect click_times(bars[0], 30) == [0.0, 1.0, 2.0, 3.0, 4.0, 5.0]
}

test "a note that's tied over bar lines is sung once" {
  bars = score_of(solo(2, ". s | - | - d | -").bars)
  expect notes_to_sing(bars, :c, 60, true).map(note => (note.start, note.length)) == [(1.0, 4.0)]
  expect notes_to_sing(bars[1..], :c, 60, false).is_empty()
  expect notes_to_sing(bars[1..2], :c, 60, true).map(note => note.length) == [2.0]
}

test "a pulse that's too quick to hear is clicked in steps" {
  bars = score_of([read_bar(2, ["d d d d d d d", "d d d d d", ".", "."])])
  expect click_times(bars[0], 60) == [0.0, 1.0]
}

fn are_clicks(bar: Bar, tempo: Tempo, expected: [F64]) -> Bool {
  clicks = click_times(score_of([bar])[0], tempo)
  clicks.size == expected.size
    and clicks.size.all_below(i => (clicks[i] - expected[i]).abs() < 1e-9)
}

test "the click is on each figure's own pulses" {
  expect are_clicks(three_then_four_bar(), 60, [0.0, 1.0 / 3.0, 2.0 / 3.0, 1.0, 1.25, 1.5, 1.75])
}

test "only a figure that's too quick or too fine is clicked in steps" {
  steps = [0.0, 1.0, 1.25, 1.5, 1.75, 2.0, 2.25, 2.5, 2.75, 3.0, 3.5]
  expect are_clicks(ordinary_bar(), 160, steps.map(step => step * 0.375))
  expect are_clicks(fine_bar(), 60, [0.0, 1.0])

  bar = duet(3, "(d r) (((d r*8) m*8) (s*3 l*8))*2", bass: ". (((d*5 r*8)*5 m*8) (s l*6))*2")
  expect figures_of(score_of([bar])[0]).map(figure => figure.pulses) == [2, none]
  expect are_clicks(bar, 60, [0.0, 0.5, 1.0, 2.0])
}
