import ./cases { duet, finest_ending, solo }
import ./samples
import ./shorthand { read_bar }

test "the sample songs are counted as a choir would count them" {
  wozani = score_of(samples.wozani().bars)
  expect wozani.map(bar => bar.pulses else 0) == [6, 6, 12, 12]
  expect wozani.map(bar => bar.entries.size) == [1, 2, 4, 2]
  expect wozani.map(bar => bar.gaps.size) == [0, 1, 0, 1]
  expect common_pulse(wozani)?.label() == "1/6"

  warm_up = score_of(samples.cross_rhythms().bars)
  expect warm_up.map(bar => bar.pulses else 0) == [6, 12, 10, 24]
  expect common_pulse(warm_up)?.label() == "1/60"
}

test "a note that's tied over bar lines leaves no room to breathe" {
  bars = score_of(solo(2, ". s | - | - . | -").bars)
  expect bars.map(bar => bar.gaps.map(gap => gap.from.label()).join(" ")) == ["0", "", "1/2", "0"]
}

test "the pulse counts where notes begin and end, and nothing else" {
  expect score_of([duet(2, "(s - -) (. . . . .)")])[0].pulses == 2
  expect score_of([duet(2, "s*4 .")])[0].pulses == 5
}

test "the finest outlines that can be written don't overflow" {
  lines = ["d*8", "d*7", "d*5", "d"].map(eleventh => finest_ending(eleventh))
  bars = score_of([read_bar(12, lines.map(line => line[..]))])
  expect bars[0].pulses is none and common_pulse(bars) is none
  expect bars[0].gaps.all(gap => gap.length().times(12).label() != "0")
}

test "a long song of bars with unrelated fine pulses doesn't overflow" {
  fine = ["d*7", "d"].map(eleventh => duet(1, finest_ending(eleventh)))
  expect common_pulse(score_of(fine + List.filled(each(0, 1, 98), Bar.silent(10)))) is none
}
