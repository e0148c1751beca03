// A short way to write a line, for the sample songs and the tests.
//
//     (s:Wo- m:za*2) - .
//
// That's three beats. Parentheses hold the parts of one, a colon gives a note its syllable, and *2
// is a weight. A dash is a tie, and a dot is a rest.
import scan
import ./part { Body, Line, Note, Part, Parts, Sound, Syllable, Weight }
import ./solfa { Pitch }
import ./song { Bar, Steps }

const digits = ascii_set("0123456789")
const separators = ascii_set(" ()*")

pub fn read_line(text: Str) -> Line {
  var input = scan.new(text)
  Line { beats: read_parts(edit input) else panic("the shorthand in the source is mistyped") }
}

fn read_parts(edit input: scan.Scanner) -> Parts? {
  var parts = List<Part>()
  while input.skip_to_token() is not none and not input.eat(")") {
    body: Body = if input.eat("(") {
      :group(try read_parts(edit input))
    } else {
      :single(try read_sound(input.eat_until_one_of(separators)))
    }

    weight = if input.eat("*") { try input.eat_while(digits).to_int() } else { 1 }
    parts.push(Part { body, weight: try Weight.of(weight) })
  }

  Parts.of(parts)
}

fn read_sound(word: Str) -> Sound? {
  if word == "." { return :rest }
  if word == "-" { return :tie }
  (name, syllable) = word.cut(':')
  :note(Note { pitch: try Pitch.parse(name), syllable: try Syllable.of(syllable else "") })
}

pub fn read_bar(steps: Steps, lines: [Str]) -> Bar { Bar { steps, lines: lines.map(read_line) } }
