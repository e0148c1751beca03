part of entries

// No other note of the voice begins then, so the one that's found is the one that's sung.
pub proof fn each_note_is_found(cells: [Cell], at: Int, time: BarTime) {
  require are_joined(cells) and 0 <= at < cells.size
  require cells[at].sound is :note(_) and is_same(cells[at].span.start(), time)
  claim note_at(cells, time) == cells[at]

  prove every i in 0..cells.size {
    if is_same(cells[i].span.start(), time) { i == at }
  } by {
    if i != at { cells_are_in_order(cells, min(i, at), max(i, at)) }
  }
}

proof fn is_listed(lanes: [List<Cell>], times: [BarTime], time: Fraction) {
  require has_every_start(times, lanes)
  claim if is_shared(lanes, time) {
    any known in times { is_same(known, time) and is_shared(lanes, known) }
  }
}
