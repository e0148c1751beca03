import ./cases { finest_beginning, finest_ending, solo }
import ./score { score_of }
import ./song { Steps }

// The leader sings alone. Each breath is given as its first bar and its length in steps.
fn cues_of(steps: Steps, tempo: Tempo, leader: Str) -> List<Text> {
  bars = score_of(solo(steps, leader).bars)
  bars.flat_map(bar => {
    breaths_in(bars, bar.index, tempo)
      .filter(breath => breath.begins_here)
      .map(breath => "{bar.index + 1}: {breath.whole_steps.label()}")
  })
}

test "silences at the song's start and end are each measured alone" {
  expect cues_of(2, 75, "(. d*3) (r*3 .)") == ["1: 1/4", "1: 1/4"]
  expect cues_of(2, 76, "(. d*3) (r*3 .)").is_empty()
}

test "a silence runs on through silent ties, and stops at a note on the bar line" {
  expect cues_of(2, 66, "d . | - - | - m") == ["1: 4"]
  expect cues_of(2, 66, "d . | r . | . .") == ["1: 1", "2: 3"]
}

test "the longest silence, between the finest notes, is measured exactly" {
  leader = "{finest_beginning()} | {". | ".repeat(98)}{finest_ending()}"
  expect cues_of(12, 160, leader) == ["1: 1036799/864"]
}
