// Tells when a change to one beat has moved the notes of the others.
import ./edits { Edit }
import ./fraction { Fraction }
import ./layout { cells_of }
import ./part { Line, weights }
import ./singing { tones_of }
import ./solfa { Pitch }

// `after` is what an edit at `beat` made of `before`. A note has shifted if the bar was divided
// afresh and, taken with its ties, the note now begins or ends at another time.
pub fn shifts_other_notes(
  before: Line,
  after: Line,
  beat: Int,
  change: Edit,
  held_over: Pitch?,
) -> Bool {
  // A dot can divide the bar afresh and leave the same total, as when 2 and 2 become 3 and 1.
  if change is not :dot and weights(after.beats).sum() == weights(before.beats).sum() {
    return false
  }

  added = after.beats.size - before.beats.size
  times_outside(after, beat, 1 + added, held_over) != times_outside(before, beat, 1, held_over)
}

// When each note begins and ends, but for those that begin in the `count` beats from `first` on.
fn times_outside(
  line: Line,
  first: Int,
  count: Int,
  held_over: Pitch?,
) -> List<(Fraction, Fraction)> {
  cells = cells_of(line)
  inside = cells.filter(cell => first <= cell.path[0] < first + count)
  tones_of(cells, held_over)
    .filter(tone => not inside.any(cell => cell.span.start().equals(tone.interval.from)))
    .map(tone => (tone.interval.from.in_lowest_terms(), tone.interval.to.in_lowest_terms()))
}
