// Finds the moments at which two or more voices begin a note.
part specs/entries, proofs/entries

import ./fraction { BarTime, Fraction, is_less, is_same }
import ./layout { Cell, are_joined, cells_are_in_order }
import ./song { Voice }

pub data Entry { time: BarTime, voices: List<Voice> }

pub fn note_at(cells: [Cell], time: BarTime) -> Cell? {
  claim (result is not none) == enters_at(cells, time)
  claim if result is some(cell) {
    cells.has(cell) and cell.sound is :note(_) and is_same(cell.span.start(), time)
  }

  cells.first_where(cell => cell.sound is :note(_) and cell.span.start().equals(time))
}

// `lanes` has the cells of each voice.
pub fn shared_entries(lanes: [List<Cell>]) -> List<Entry> {
  require lanes.size == 4
  claim are_the_entries(result, lanes)

  var entries = List<Entry>()
  times = starting_times(lanes)
  for at, time in times {
    invariant every i in 0..at {
      if is_shared(lanes, times[i]) {
        any entry in entries { entry.time == times[i] }
      }
    }

    invariant every entry in entries {
      every i in at..times.size { is_less(entry.time, times[i]) }
    }

    invariant are_in_sung_order(entries)
    invariant every entry in entries { is_true_entry(entry, lanes) }

    voices = Voice.all.filter(voice => note_at(lanes[Int(voice)], time) is not none)
    if voices.size >= 2 { entries.push(Entry { time, voices }) }
  }

  prove every time: Fraction {
    if is_shared(lanes, time) {
      any known in times { is_same(known, time) and is_shared(lanes, known) }
    }
  } by {
    is_listed(lanes, times, time)
  }

  entries
}

fn starting_times(lanes: [List<Cell>]) -> List<BarTime> {
  claim has_every_start(result, lanes)
  claim are_ascending(result)

  var times = List<BarTime>()
  for cells in lanes {
    for cell in cells { add_in_order(edit times, cell.span.start()) }
  }

  times
}

// A time that's there already isn't added again, however it's written.
fn add_in_order(edit times: List<BarTime>, added: BarTime) {
  proved require are_ascending(times)
  claim are_ascending(times)
  claim every time in old times { times.has(time) }
  claim any time in times { is_same(added, time) }

  at = times.find_where(time => not time.is_before(added)) else times.size
  if at == times.size or added.is_before(times[at]) { times.insert(at, added) }
}
