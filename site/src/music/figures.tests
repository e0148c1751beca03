import ./cases { duet, fine_bar, ordinary_bar, quickening_bar, wide_triplet_bar }
import ./samples
import ./score { score_of }
import ./shorthand { read_bar }
import ./song { Bar, Voice }

// Each figure's first and last steps and its count, which is 0 if it's too fine.
fn counts(bar: ScoredBar) -> List<(Int, Int, Int)> {
  figures_of(bar).map(figure => (figure.span.from + 1, figure.span.to, Int(figure.pulses else 0)))
}

fn scored(bar: Bar) -> ScoredBar { score_of([bar])[0] }

fn names(bar: ScoredBar) -> List<List<Int>> {
  figures_of(bar).map(figure => figure.cross_rhythm(bar.lanes))
}

fn sung_on(bar: ScoredBar, voice: Voice) -> List<List<Int>> {
  figures_of(bar).map(figure => {
    figure.onsets(bar.lane(voice)).filter_map(onset => figure.pulse_at(onset.time))
  })
}

test "an ordinary bar of 48 pulses is counted in 6, 4, 4 and 2" {
  bar = scored(ordinary_bar())
  expect bar.pulses == 48 and counts(bar) == [(1, 1, 6), (2, 2, 4), (3, 3, 4), (4, 4, 2)]
  expect names(bar) == [[3, 2], [], [], []]
  expect sung_on(bar, :leader)[0] == [1, 3, 5] and sung_on(bar, :bass)[0] == [1, 4]
}

test "a triplet over two steps keeps them together, and a long note doesn't" {
  bar = scored(wide_triplet_bar())
  expect counts(bar) == [(1, 2, 6), (3, 3, 4), (4, 4, 1)] and names(bar) == [[3, 2], [], []]
}

test "a bar stays whole if it's easy, has nowhere to cut, or would be harder in pieces" {
  expect counts(scored(duet(4, "d (r m) f s"))) == [(1, 4, 8)]
  expect counts(scored(duet(3, "s s s s", bass: "d d d"))) == [(1, 3, 12)]
  expect counts(scored(duet(4, "(d r m) . ."))) == [(1, 4, 9)]
}

test "a bar of nine pulses is cut, and so is one whose figure counts just as many as it does" {
  expect counts(scored(duet(3, "(d r m) f s"))) == [(1, 1, 3), (2, 2, 1), (3, 3, 1)]
  expect counts(scored(duet(2, "(d*2 r*7) -"))) == [(1, 1, 9), (2, 2, 1)]
}

test "the sample's last two bars are cut" {
  expect score_of(samples.wozani().bars).map(counts)
    == [[(1, 2, 6)], [(1, 2, 6)], [(1, 1, 6), (2, 2, 6)], [(1, 1, 3), (2, 2, 2)]]
}

test "a step of silence or of one held note counts 1" {
  bar = scored(quickening_bar())
  expect bar.pulses == 120 and counts(bar) == [(1, 1, 1), (2, 2, 2), (3, 3, 3), (4, 4, 5)]
}

test "the joins inside a tie or a rest don't stop a cut" {
  bar = scored(duet(2, "(d r m) (f s l t)", bass: each("d - -", ". . .", "(d - -)")))
  expect counts(bar) == [(1, 1, 3), (2, 2, 4)]
}

test "a bar that's too fine to count is cut into figures that aren't" {
  bar = scored(fine_bar())
  expect bar.pulses is none and counts(bar) == [(1, 1, 729), (2, 2, 2197)]
  expect sung_on(bar, :leader) == [[1, 2, 10, 82], [1, 126, 326, 846]]
}

test "a bar that can be counted stays whole if a figure would be too fine" {
  // The first beat is cut in 49, 53 and 59. Steps 1–3 would count three times as many as the bar.
  filler = "m*8 ".repeat(6)
  bar = scored(duet(4, "(((d {filler} r*8 r*2) {filler} r*4) {filler}) . ."))
  expect counts(bar) == [(1, 4, 3 * 49 * 53 * 59)]
}

test "only even rhythms that really cross are named" {
  expect names(scored(read_bar(2, ["s s s s", "m m", "s*2 s s", "."]))) == [[]]
  expect names(scored(read_bar(2, ["s s s s", "m m m", "s s s", "d"]))) == [[4, 3]]
}

test "a cross-rhythm is named for the figure alone, and a note that's held into it isn't counted" {
  expect names(scored(duet(2, "(d r m) (f s l t)", bass: "(d d) (d d d)"))) == [[3, 2], [4, 3]]
  expect names(scored(duet(2, "(d r m) (f s l t)", bass: "(d d) (- d d)"))) == [[3, 2], []]
}
