// Whether the page is being drawn for paper, where a view has to show all that it has.
import browser

pub var is_printing = false

task watch_printing {
  window.on_beforeprint(_ => @is_printing = true)
  window.on_afterprint(_ => @is_printing = false)
}

// The page only hears of a print that it began itself once that's over, so it gets ready first.
pub fn print() {
  @is_printing = true
  Window.print()
}
