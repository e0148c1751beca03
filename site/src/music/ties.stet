// Says what a voice is singing at each moment of a bar, once its ties have been followed.
import ./fraction { Fraction, is_less }
import ./layout { Cell, sounds_of }
import ./part { Sound }
import ./solfa { Pitch }

// What's being sung after the first `count` sounds. `held_over` was being sung before any of them.
pub spec fn pitch_after(sounds: [Sound], count: Int, held_over: Pitch?) -> Pitch? {
  decreases count

  if not 0 < count <= sounds.size { return held_over }
  match sounds[count - 1] {
    :note(note) => note.pitch
    :rest => none
    :tie => pitch_after(sounds, count - 1, held_over)
  }
}

pub spec fn pitch_in(cells: [Cell], at: Int, held_over: Pitch?) -> Pitch? {
  pitch_after(sounds_of(cells), at + 1, held_over)
}

pub spec fn is_during(time: Fraction, cell: Cell) -> Bool {
  not is_less(time, cell.span.start()) and is_less(time, cell.span.end())
}

pub spec fn sings(cells: [Cell], held_over: Pitch?, pitch: Pitch, time: Fraction) -> Bool {
  any at in 0..cells.size {
    is_during(time, cells[at]) and pitch_in(cells, at, held_over) == pitch
  }
}

// A note stops as this cell ends, or else reaches the bar line.
pub spec fn is_release(cells: [Cell], at: Int, held_over: Pitch?) -> Bool {
  pitch_in(cells, at, held_over) is not none and cells.get(at + 1)?.sound != :tie
}
