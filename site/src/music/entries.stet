// Finds the moments at which two or more voices begin a note.
import ./fraction { BarTime, Fraction, is_less, is_same }
import ./layout { Cell, are_joined, cells_are_in_order }
import ./song { Voice }

pub data Entry { time: BarTime, voices: List<Voice> }

// A tie isn't an entry, since nobody sings a new syllable on it.
pub spec fn enters_at(cells: [Cell], time: Fraction) -> Bool {
  any cell in cells { cell.sound is :note(_) and is_same(cell.span.start(), time) }
}

pub spec fn is_shared(lanes: [List<Cell>], time: Fraction) -> Bool {
  any b in 0..lanes.size {
    any a in 0..b { enters_at(lanes[a], time) and enters_at(lanes[b], time) }
  }
}

pub fn note_at(cells: [Cell], time: BarTime) -> Cell? {
  claim (result is not none) == enters_at(cells, time)
  claim if result is some(cell) {
    cells.has(cell) and cell.sound is :note(_) and is_same(cell.span.start(), time)
  }

  cells.first_where(cell => cell.sound is :note(_) and cell.span.start().equals(time))
}

// No other note of the voice begins then, so the one that's found is the one that's sung.
pub proof fn each_note_is_found(cells: [Cell], at: Int, time: BarTime) {
  require are_joined(cells) and 0 <= at < cells.size
  require cells[at].sound is :note(_) and is_same(cells[at].span.start(), time)
  claim note_at(cells, time) == cells[at]

  prove every i in 0..cells.size {
    if is_same(cells[i].span.start(), time) { i == at }
  } by {
    if i != at { cells_are_in_order(cells, min(i, at), max(i, at)) }
  }
}

// The entry lists just the voices that begin a note at exactly its time, from the top down.
pub spec fn is_true_entry(entry: Entry, lanes: [List<Cell>]) -> Bool {
  require lanes.size == 4

  entry.voices.size >= 2
    and (every i in 1..entry.voices.size { Int(entry.voices[i - 1]) < Int(entry.voices[i]) })
    and every voice: Voice {
      entry.voices.has(voice) == enters_at(lanes[Int(voice)], entry.time)
    }
}

// Whenever two voices do begin a note together, there's an entry.
pub spec fn miss_no_meeting(entries: [Entry], lanes: [List<Cell>]) -> Bool {
  every time: Fraction {
    if is_shared(lanes, time) {
      any entry in entries { is_same(entry.time, time) }
    }
  }
}

pub spec fn are_in_sung_order(entries: [Entry]) -> Bool {
  every later in 0..entries.size {
    every earlier in 0..later { is_less(entries[earlier].time, entries[later].time) }
  }
}

pub spec fn are_the_entries(entries: [Entry], lanes: [List<Cell>]) -> Bool {
  lanes.size == 4
    and (every entry in entries { is_true_entry(entry, lanes) })
    and miss_no_meeting(entries, lanes)
    and are_in_sung_order(entries)
}

// `lanes` has the cells of each voice.
pub fn shared_entries(lanes: [List<Cell>]) -> List<Entry> {
  require lanes.size == 4
  claim are_the_entries(result, lanes)

  var entries = List<Entry>()
  times = starting_times(lanes)
  for at, time in times {
    invariant every i in 0..at {
      if is_shared(lanes, times[i]) {
        any entry in entries { entry.time == times[i] }
      }
    }

    invariant every entry in entries {
      every i in at..times.size { is_less(entry.time, times[i]) }
    }

    invariant are_in_sung_order(entries)
    invariant every entry in entries { is_true_entry(entry, lanes) }

    voices = Voice.all.filter(voice => note_at(lanes[Int(voice)], time) is not none)
    if voices.size >= 2 { entries.push(Entry { time, voices }) }
  }

  prove every time: Fraction {
    if is_shared(lanes, time) {
      any known in times { is_same(known, time) and is_shared(lanes, known) }
    }
  } by {
    is_listed(lanes, times, time)
  }

  entries
}

fn starting_times(lanes: [List<Cell>]) -> List<BarTime> {
  claim has_every_start(result, lanes)
  claim are_ascending(result)

  var times = List<BarTime>()
  for cells in lanes {
    for cell in cells { add_in_order(edit times, cell.span.start()) }
  }

  times
}

// A time that's there already isn't added again, however it's written.
fn add_in_order(edit times: List<BarTime>, added: BarTime) {
  proved require are_ascending(times)
  claim are_ascending(times)
  claim every time in old times { times.has(time) }
  claim any time in times { is_same(added, time) }

  at = times.find_where(time => not time.is_before(added)) else times.size
  if at == times.size or added.is_before(times[at]) { times.insert(at, added) }
}

spec fn are_ascending(times: [BarTime]) -> Bool {
  every later in 0..times.size {
    every earlier in 0..later { is_less(times[earlier], times[later]) }
  }
}

spec fn has_every_start(times: [BarTime], lanes: [List<Cell>]) -> Bool {
  every cells in lanes {
    every cell in cells {
      any time in times { is_same(cell.span.start(), time) }
    }
  }
}

proof fn is_listed(lanes: [List<Cell>], times: [BarTime], time: Fraction) {
  require has_every_start(times, lanes)
  claim if is_shared(lanes, time) {
    any known in times { is_same(known, time) and is_shared(lanes, known) }
  }
}
