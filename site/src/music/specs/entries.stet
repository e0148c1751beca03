// Says what it is for a list of entries to have every meeting of the voices, and no other.
part of entries

// A tie isn't an entry, since nobody sings a new syllable on it.
pub spec fn enters_at(cells: [Cell], time: Fraction) -> Bool {
  any cell in cells { cell.sound is :note(_) and is_same(cell.span.start(), time) }
}

pub spec fn is_shared(lanes: [List<Cell>], time: Fraction) -> Bool {
  any b in 0..lanes.size {
    any a in 0..b { enters_at(lanes[a], time) and enters_at(lanes[b], time) }
  }
}

// The entry lists just the voices that begin a note at exactly its time, from the top down.
pub spec fn is_true_entry(entry: Entry, lanes: [List<Cell>]) -> Bool {
  require lanes.size == 4

  entry.voices.size >= 2
    and (every i in 1..entry.voices.size { Int(entry.voices[i - 1]) < Int(entry.voices[i]) })
    and every voice: Voice {
      entry.voices.has(voice) == enters_at(lanes[Int(voice)], entry.time)
    }
}

// Whenever two voices do begin a note together, there's an entry.
pub spec fn miss_no_meeting(entries: [Entry], lanes: [List<Cell>]) -> Bool {
  every time: Fraction {
    if is_shared(lanes, time) {
      any entry in entries { is_same(entry.time, time) }
    }
  }
}

pub spec fn are_in_sung_order(entries: [Entry]) -> Bool {
  every later in 0..entries.size {
    every earlier in 0..later { is_less(entries[earlier].time, entries[later].time) }
  }
}

pub spec fn are_the_entries(entries: [Entry], lanes: [List<Cell>]) -> Bool {
  lanes.size == 4
    and (every entry in entries { is_true_entry(entry, lanes) })
    and miss_no_meeting(entries, lanes)
    and are_in_sung_order(entries)
}

spec fn are_ascending(times: [BarTime]) -> Bool {
  every later in 0..times.size {
    every earlier in 0..later { is_less(times[earlier], times[later]) }
  }
}

spec fn has_every_start(times: [BarTime], lanes: [List<Cell>]) -> Bool {
  every cells in lanes {
    every cell in cells {
      any time in times { is_same(cell.span.start(), time) }
    }
  }
}
