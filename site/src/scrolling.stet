// Scrolls the chart's bars sideways. It never moves the page up or down, or moves the focus, since
// she may be typing in the outline.
import page
import ./workspace

// A press moves a bar by this share of what shows, so that she can see where she was.
const stride = 0.8

// The chart leaves this many pixels at its right, for the last bar line.
const edge = 2.0

pub table Way | sign: F64 {
  left        | -1.0
  right       | 1.0
}

// The edges of something, in pixels from the left of the window.
data Stretch { left: F64, right: F64 }

fn stretch_of(selector: Str) -> Stretch? {
  box = try page.rect(selector)
  Stretch { left: box.x, right: box.x + box.width }
}

// The part of the chart where notes show, which is all but the voices' names.
fn room() -> Stretch? {
  chart = try stretch_of("#chart")
  names = (try stretch_of("#bar-1")).left - (try stretch_of("#chart .bars")).left
  Stretch { left: chart.left + names, right: chart.right - edge }
}

pub fn scroll_bar(bar: Int, way: Way) {
  shown = room() else return
  staff = stretch_of("#bar-{bar + 1} .staff") else return
  from = if way == :left { shown.left } else { shown.right }
  to = (from + way.sign * stride * (shown.right - shown.left)).clamp(staff.left, staff.right)
  bring_into_view(bar, Stretch { left: to, right: to })
}

pub fn show_picked() {
  first = stretch_of(".cell:nth-child(1 of .selected)") else return
  last = stretch_of(".cell:nth-last-child(1 of .selected)") else return
  bring_into_view(workspace.cursor.bar, Stretch { left: first.left, right: last.right })
}

// Scrolls no further than it has to. If `wanted` doesn't fit, its start is shown, with its words.
fn bring_into_view(bar: Int, wanted: Stretch) {
  shown = room() else return
  shift = min(wanted.left - shown.left, max(wanted.right - shown.right, 0.0))

  // On a phone the whole row of bars scrolls, and otherwise each bar does by itself.
  (id, frame, content): (Text, Text, Text) = if Window.matches_media("(min-width: 56rem)") {
    ("pane-{bar + 1}", "#bar-{bar + 1}", "#bar-{bar + 1} .staff")
  } else {
    ("chart", "#chart", "#chart .bars")
  }

  scrolled = (stretch_of(frame) else return).left - (stretch_of(content) else return).left
  Window.scroll(id, (scrolled + shift).round().to_int_clamped(0, Int.max_value()), 0)
}
