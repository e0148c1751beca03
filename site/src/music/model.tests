// Checks whole scores against a plain model, which writes each voice out on a grid of ticks.
import ./fraction { Fraction }
import ./score { score_of }
import ./shorthand { read_bar }

// Every division that's generated here comes out even on this grid.
const ticks = 360

table Mark | shorthand: Str {
  note     | "d"
  rest     | "."
  tie      | "-"
}

type SmallWeight = Int where 1 <= it <= 2
type Beat = List<(Mark, SmallWeight)> where 1 <= it.size <= 3
type Beats = List<Beat> where 1 <= it.size <= 3

type Tick = begins | holds | silent

fn shorthand_of(beats: Beats) -> Text {
  written = beats.map(beat => beat.map(((mark, weight)) => "{mark.shorthand}*{weight}").join(" "))
  "({written.join(") (")})"
}

fn write_out(edit grid: List<Tick>, beats: Beats) {
  for beat in beats {
    total = beat.sum(((_, weight)) => Int(weight))
    for (mark, weight) in beat {
      for i in 0..ticks / beats.size / total * weight {
        was_silent = grid.is_empty() or grid.last() == :silent
        grid.push(
          if mark == :note and i == 0 {
            :begins
          } else if mark == :rest or was_silent {
            :silent
          } else {
            :holds
          }
        )
      }
    }
  }
}

fn tick_at(time: Fraction) -> Int { time.top * ticks / time.bottom }

test "a second bar's entries, gaps and pulse match the grid's" (
  first: [Beats; 4],
  second: [Beats; 4],
) {
  grids = List.filled_by(4, voice => {
    var grid = List<Tick>()
    write_out(edit grid, first[voice])
    write_out(edit grid, second[voice])
    grid.remove_range(0, ticks)
    grid
  })

  bars = [first, second].map(lines => {
    texts = lines.map(shorthand_of)
    read_bar(2, texts.map(text => text[..]))
  })

  bar = score_of(bars)[1]

  all_ticks = List.filled_by(ticks, tick => Int(tick))
  expect bar.entries.map(entry => tick_at(entry.time))
    == all_ticks.filter(tick => grids.count(grid => grid[tick] == :begins) >= 2)

  expect all_ticks.filter(tick => bar.gaps.any(it => tick_at(it.from) <= tick < tick_at(it.to)))
    == all_ticks.filter(tick => grids.all(grid => grid[tick] == :silent))

  changes = all_ticks[1..].filter(tick => {
    grids.any(
      grid => grid[tick] == :begins or (grid[tick] == :silent and grid[tick - 1] != :silent)
    )
  })

  counts = all_ticks.map(tick => tick + 1).filter(count => ticks % count == 0)
  expect bar.pulses == counts.first_where(count => changes.all(tick => tick % (ticks / count) == 0))
}
