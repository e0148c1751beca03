// The outline: a beat is a part, and any part can hold smaller ones.
part specs/part

import json { Json }
import ./solfa { Pitch }

// These limits keep a bar within `fraction.max_ticks`. Raising one breaks the proof of that.
pub const max_weight = 8
pub const max_parts = 12
pub const max_levels = 4

// A chart of more notes than this in one voice's bar couldn't be read.
pub const max_sounds = 96

pub const max_syllable_size = 24

pub type Weight = Int where 1 <= it <= max_weight
pub type Syllable = Text where it.char_count() <= max_syllable_size

pub data Note is Json { pitch: Pitch, syllable: Syllable = "" }

// A tie goes on with whatever came before it, even from another bar.
pub type Sound = note(Note) | rest | tie
pub Sound is Json

pub type Body = single(Sound) | group(Parts)
pub Body is Json

// A part gets its weight's share of its parent's time. No part stores a time of its own.
pub data Part is Json { body: Body, weight: Weight = 1 }

pub type Parts = List<Part> where 1 <= it.size <= max_parts

// What one voice does in one bar. Its outermost parts are that voice's beats.
pub data Line is Json { beats: Parts }
  where levels(beats) <= max_levels and sound_count(beats) <= max_sounds

pub const silence = Part { body: :single(:rest) }

pub fn levels(parts: [Part]) -> Int {
  claim result == 1 + greatest_depth(parts, 0)

  var deepest = 0
  for part in parts {
    invariant 0 <= deepest <= greatest_depth(parts, 0)

    if part.body is :group(inner) { deepest = max(deepest, levels(inner)) }
  }

  deepest + 1
}

pub fn sound_count(parts: [Part]) -> Int {
  claim result == sounds_in(parts).size

  parts.sum(part => if part.body is :group(inner) { sound_count(inner) } else { 1 })
}

pub fn weights(parts: [Part]) -> List<Int> {
  claim result.sum() <= max_weight * parts.size

  parts.map(part => Int(part.weight))
}

// A path has a part's position at each level, so [1, 0] is the first part of the second beat.
pub fn part_at(parts: [Part], path: [Int]) -> Part? {
  part = try parts.get(try path.first())
  if path.size == 1 { return part }
  :group(inner) = part.body else return none
  part_at(inner, path[1..])
}
