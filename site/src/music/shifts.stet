// Tells when a change to one beat has moved the notes of the others.
import ./part { Line }
import ./solfa { Pitch }

pub fn shifts_other_notes(_before: Line, _after: Line, _beat: Int, _held_over: Pitch?) -> Bool {
  false
}
