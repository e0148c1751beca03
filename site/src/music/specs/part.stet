// Says how deep an outline goes, and what's written in it.
part of part

// How many times over the body is divided.
pub spec fn depth(body: Body) -> Int {
  claim result >= 0

  if body is :group(parts) { 1 + greatest_depth(parts, 0) } else { 0 }
}

pub spec fn greatest_depth(parts: [Part], from: Int) -> Int {
  require 0 <= from
  claim result >= 0
  claim every i in from..parts.size { depth(parts[i].body) <= result }
  claim result == 0 or any i in from..parts.size { depth(parts[i].body) == result }

  if from >= parts.size {
    0
  } else {
    max(depth(parts[from].body), greatest_depth(parts, from + 1))
  }
}

pub spec fn are_within(parts: [Part], limit: Int) -> Bool {
  limit >= 1 and every part in parts { depth(part.body) < limit }
}

// What's written at a path. It's none if there's no part there, or if that part is divided.
pub spec fn sound_at(parts: [Part], path: [Int]) -> Sound? {
  decreases path.size

  if path.is_empty() or not 0 <= path[0] < parts.size { return none }
  match parts[path[0]].body {
    :single(sound) => if path.size == 1 { some(sound) } else { none }
    :group(inner) => sound_at(inner, path[1..])
  }
}

// The same for a path that goes on from inside a part.
pub spec fn sound_in(part: Part, path: [Int]) -> Sound? {
  match part.body {
    :single(sound) => if path.is_empty() { some(sound) } else { none }
    :group(inner) => sound_at(inner, path)
  }
}

// The notes, rests and ties, in the order that they're written.
pub spec fn sounds_in(parts: [Part]) -> [Sound] { parts.flat_map(part => sounds_under(part.body)) }

pub spec fn sounds_under(body: Body) -> [Sound] {
  claim result.size >= 1

  match body {
    :single(sound) => [sound]
    :group(parts) => sounds_in(parts)
  }
}
