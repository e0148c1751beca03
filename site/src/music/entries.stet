// Finds the moments at which two or more voices begin a note.
import ./fraction { Fraction, is_same }
import ./layout { Cell }
import ./song { Voice }

pub data Entry { time: Fraction, voices: List<Voice> }

// A tie isn't an entry, since nobody sings a new syllable on it.
pub spec fn enters_at(cells: [Cell], time: Fraction) -> Bool {
  any cell in cells { cell.sound is :note(_) and is_same(cell.span.start(), time) }
}

pub spec fn is_shared(lanes: [List<Cell>], time: Fraction) -> Bool {
  any b in 0..lanes.size {
    any a in 0..b { enters_at(lanes[a], time) and enters_at(lanes[b], time) }
  }
}

pub fn note_at(cells: [Cell], time: Fraction) -> Cell? {
  claim (result is not none) == enters_at(cells, time)

  cells.first_where(cell => cell.sound is :note(_) and cell.span.start().equals(time))
}

// `lanes` has the cells of each voice. The entries come in the order that they're sung.
pub fn shared_entries(lanes: [List<Cell>]) -> List<Entry> {
  require lanes.size == 4

  // An entry lists just the voices that begin a note at exactly its time.
  claim every entry in result {
    entry.voices.size >= 2 and every voice: Voice {
      entry.voices.has(voice) == enters_at(lanes[Int(voice)], entry.time)
    }
  }

  // Whenever two voices do begin a note together, there's an entry.
  claim every time: Fraction {
    if is_shared(lanes, time) {
      any entry in result { is_same(entry.time, time) }
    }
  }

  var entries = List<Entry>()
  times = starting_times(lanes)
  for at, time in times {
    invariant every i in 0..at {
      if is_shared(lanes, times[i]) {
        any entry in entries { entry.time == times[i] }
      }
    }

    voices = Voice.all.filter(voice => note_at(lanes[Int(voice)], time) is not none)
    if voices.size >= 2 { entries.push(Entry { time, voices }) }
  }

  prove every time: Fraction {
    if is_shared(lanes, time) {
      any known in times { is_same(known, time) and is_shared(lanes, known) }
    }
  } by {
    is_listed(lanes, times, time)
  }

  entries
}

fn starting_times(lanes: [List<Cell>]) -> List<Fraction> {
  claim has_every_start(result, lanes)

  var times = List<Fraction>()
  for cells in lanes {
    for cell in cells {
      start = cell.span.start()
      if not times.any(time => start.equals(time)) { times.push(start) }
    }
  }

  times.sort_with((a, b) => a.is_before(b))
  times
}

spec fn has_every_start(times: [Fraction], lanes: [List<Cell>]) -> Bool {
  every cells in lanes {
    every cell in cells {
      any time in times { is_same(cell.span.start(), time) }
    }
  }
}

proof fn is_listed(lanes: [List<Cell>], times: [Fraction], time: Fraction) {
  require has_every_start(times, lanes)
  claim if is_shared(lanes, time) {
    any known in times { is_same(known, time) and is_shared(lanes, known) }
  }
}
