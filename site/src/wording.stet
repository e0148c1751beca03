// How the page puts times, sounds and lists into words.
import ./music/figures { Figure }
import ./music/fraction { Fraction }
import ./music/part { Sound }
import ./music/score { Lane }
import ./music/song { Song }

pub fn title_of(song: Song) -> Text {
  if song.title.is_blank() { "Untitled song" } else { song.title }
}

pub fn steps_label(steps: Fraction) -> Text {
  "{steps.label()} {if steps.top > steps.bottom { "steps" } else { "step" }}"
}

pub fn pulses_label(pulses: Int?) -> Text { pulses?.with_noun("pulse") else "too fine to count" }

// Gives "Step 3" or "Steps 1–2".
pub fn figure_label(figure: Figure) -> Text {
  (first, last) = (figure.span.from + 1, figure.span.to)
  if first == last { "Step {first}" } else { "Steps {first}–{last}" }
}

// Gives "Bar 2, Step 3", or just "Bar 2" for a bar of one figure.
pub fn figure_title(bar: Int, figure: Figure) -> Text {
  if figure.is_whole_bar() { "Bar {bar + 1}" } else { "Bar {bar + 1}, {figure_label(figure)}" }
}

// What to call a figure in a sentence.
pub fn figure_noun(figure: Figure) -> Str {
  if figure.is_whole_bar() { "bar" } else { "figure" }
}

// Gives "3 against 2", or none if no rhythms cross.
pub fn cross_rhythm_label(figure: Figure, lanes: [Lane]) -> Text? {
  counts = figure.cross_rhythm(lanes)
  if counts.is_empty() { none } else { counts.map(count => "{count}").join(" against ") }
}

// Names a place in the outline, as in "beat 2" or "part 2.1".
pub fn place_label(path: [Int]) -> Text {
  "{if path.size == 1 { "beat" } else { "part" }} {path.map(at => "{at + 1}").join(".")}"
}

pub fn sound_label(sound: Sound) -> Text {
  match sound {
    :note(note) => "{note.pitch.label()} {note.syllable}".trim()
    :rest => "rest"
    :tie => "tie"
  }
}

// Gives "3" for three equal parts, and "2+1" for unequal ones.
pub fn division_label(weights: [Int]) -> Text {
  if weights.min() == weights.max() { return "{weights.size}" }
  weights.map(weight => "{weight}").join("+")
}
