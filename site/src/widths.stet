// Guesses how much room the chart's words and numbers take, without measuring any text.
import ./music/figures { Figure }
import ./music/score { Lane, ScoredBar }
import ./ruler { Numeral, numbered_times }

// These widths are in rem.
const narrowest_bar = 14.0
pub const widest_bar = 120.0
pub const paper_width = 40.0
const widest_for_numbers = 46.0
const pulse_width = 1.15
const digit_width = 0.42
const number_margin = 0.11
const thin_letter_width = 0.3
const letter_width = 0.5
const wide_letter_width = 0.85
const cell_margin = 1.0

// A bar is drawn to scale, so it's as wide as its most crowded syllable needs.
pub fn width_needed(bar: ScoredBar, figures: [Figure]) -> F64 {
  var width = narrowest_bar
  for figure in figures {
    numbers = F64(numbered_times(bar, figure).size) * pulse_width
    width = max(width, min(numbers / figure.span.length().to_float(), widest_for_numbers))
  }

  for lane in bar.lanes { width = max(width, width_to_read(lane)) }

  min(width, widest_bar)
}

pub fn width_to_read(lane: Lane) -> F64 {
  var width = 0.0
  for cell in lane.cells {
    text = if cell.sound is :note(note) {
      max(text_width(note.pitch.label()), text_width(note.syllable))
    } else {
      0.0
    }

    width = max(width, (text + cell_margin) / cell.span.length().to_float())
  }

  width
}

fn text_width(text: Str) -> F64 {
  var width = 0.0
  for letter in text.chars {
    width += match letter {
      'i' | 'j' | 'l' | ',' | '-' | '.' | '\'' => thin_letter_width
      ' '..='?' | 'a'..='k' | 'n'..='v' | 'x'..='z' => letter_width
      else => wide_letter_width
    }
  }

  width
}

// Each number goes on the lowest line that has room for it, in a bar of this width.
pub fn lines_for(numerals: [Numeral], width: F64) -> List<Int> {
  var lines = List<Int>(), filled_to = List<F64>()
  for numeral in numerals {
    middle = numeral.time.to_float() * width
    half = (F64(numeral.text.size) * digit_width + number_margin) / 2.0
    line = filled_to.find_where(end => end <= middle - half) else filled_to.size
    if line == filled_to.size {
      filled_to.push(middle + half)
    } else {
      filled_to[line] = middle + half
    }

    lines.push(line)
  }

  lines
}
