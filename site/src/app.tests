import test_tabs { css, open_tab }

with test_tabs

test "every view fits a phone" {
  tab = open_tab("/")
  tab.resize(360, 740)
  for name in ["Rehearsal chart", "Teach this bar", "Cues"] {
    tab.click(name)
    expect not tab.overflows_horizontally(css("html"))
  }
}

test "the chart brings the chosen bar into view" {
  tab = open_tab("/")
  tab.resize(360, 740)
  for _ in 0..3 { tab.click("Next bar") }
  expect 0.0 <= tab.bounding_box(css("#bar-4")).x < 180.0
}

test "no run of random clicks and typing breaks the page" {
  set_time_limit(120s)
  tab = open_tab("/")
  tab.set_frame_rate(4)
  tab.run_random_steps(200)
}
