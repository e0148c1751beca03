// A stretch of time within a bar, and the one place where time is divided.
import ./fraction { BarTime, Fraction, is_same, max_ticks }

// With the bar cut into `ticks` equal pieces, the span runs from one tick to a later one.
pub data Span { from: Int, to: Int, ticks: Int } where 0 <= from < to <= ticks <= max_ticks

pub const whole_bar = Span { from: 0, to: 1, ticks: 1 }

pub fn Span.start(self) -> BarTime { Fraction(@from, @ticks) }

pub fn Span.end(self) -> BarTime { Fraction(@to, @ticks) }

pub fn Span.length(self) -> Fraction { Fraction(@to - @from, @ticks) }

// Shares the span out in proportion to the weights. It makes the ticks finer rather than dividing
// any number, so there's never a remainder to lose.
pub fn Span.divide(self, weights: [Int]) -> List<Span> {
  require not weights.is_empty() and weights.all(weight => weight >= 1)
  proved require @ticks * weights.sum() <= max_ticks
  claim never panics
  claim result.size == weights.size

  // Each share lasts weight / total of the span.
  claim every i, share in result {
    share.ticks == @ticks * weights.sum() and share.to - share.from == (@to - @from) * weights[i]
  }

  claim every i, share in result {
    share.from == @from * weights.sum() + (@to - @from) * weights[..i].sum()
  }

  // The shares add up to the span, and follow one another from its start to its end.
  claim result.sum(share => share.to - share.from) == (@to - @from) * weights.sum()
  claim is_same(result[0].start(), @start()) and is_same(result[result.size - 1].end(), @end())
  claim every i in 1..result.size { result[i - 1].end() == result[i].start() }

  total = weights.sum()
  var shares = List<Span>(), from = @from * total
  for at, weight in weights {
    invariant from == @from * total + (@to - @from) * weights[..at].sum()
    invariant if at > 0 {
      shares[at - 1].to == from and shares[0].from == @from * total
    }

    prove (@to - @from) * (weights[..at].sum() + weight) <= (@to - @from) * total
    prove @to * total <= @ticks * total
    to = from + (@to - @from) * weight
    shares.push(Span { from, to, ticks: @ticks * total })
    from = to
  }

  prove from == @to * total
  shares
}
