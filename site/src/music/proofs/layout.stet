part of layout

// The outline alone says which cells there are.
pub proof fn cells_are_as_written(cells: [Cell], line: Line, cell: Cell) {
  require lays_out(cells, line)
  claim cells.has(cell)
    == (sound_at(line.beats, cell.path) == cell.sound and is_on_time(cell, line.beats, whole_bar))
}

// A cell is over before any later one begins.
pub proof fn cells_are_in_order(cells: [Cell], earlier: Int, later: Int) {
  require are_joined(cells) and 0 <= earlier < later < cells.size
  decreases later
  claim not is_less(cells[later].span.start(), cells[earlier].span.end())
  claim is_less(cells[earlier].span.start(), cells[later].span.start())
  claim is_less(cells[earlier].span.end(), cells[later].span.end())

  if earlier < later - 1 { cells_are_in_order(cells, earlier, later - 1) }
}
