import test_tabs { css, open_tab }

with test_tabs

test "three against two is taught on a count of six" {
  tab = open_tab("/")
  tab.click("Teach this bar")
  expect tab.texts(css("h3")) == ["Bar 1: 3 against 2"]
  expect tab.texts(css(".advice")) == ["Count to 6. Each pulse lasts 1/3 step."]
  expect tab.texts(css(".lesson .voice-leader .on-count")) == ["1 Wo-", "3 za-", "5 ni"]
  expect tab.texts(css(".lesson .voice-bass .on-count")) == ["1 Wo-", "4 za"]
  expect tab.texts(css(".lesson .voice-alto dd")) == ["rests"]
  expect tab.texts(css(".together .on-count")) == ["1 2 voices"]
}

test "a bar with a tie and a breath is counted too" {
  tab = open_tab("/")
  tab.click("Leader, bar 4, part 2.1: tie")
  tab.click("Teach this bar")
  expect tab.texts(css("h3")) == ["Bar 4"]
  expect tab.texts(css(".lesson .voice-leader .on-count")) == ["1 son-", "5 ke"]
  expect tab.texts(css(".together .on-count")) == ["1 4 voices", "7 3 voices"]
  expect tab.texts(css(".breathe .on-count")) == ["10 for 3"]
  expect tab.attribute(css(".wheel .air circle"), "transform") == "rotate(180)"
  expect tab.attribute(css(".wheel .air circle"), "stroke-dasharray") == "25 100"
}

test "the wheel puts the basses' second note at the bottom" {
  tab = open_tab("/")
  tab.click("Teach this bar")
  note = css(".wheel .voice-bass text", text: "s,")
  expect tab.attribute(note, "y") == "38"
  expect tab.count(css(".wheel .onset")) == 5 and tab.count(css(".wheel .meeting")) == 1
}

test "an empty bar says what to do" {
  tab = open_tab("/")
  tab.click("New bar")
  tab.click("Teach this bar")
  expect tab.has_text(css(".advice"), "Nobody sings in this bar yet.")
}

test "time runs clockwise, so a note a quarter of the way through is at three o'clock" {
  tab = open_tab("/")
  tab.click("Add")
  tab.click("t")
  tab.click("Teach this bar")
  expect tab.attribute(css(".wheel .voice-leader text", text: "t"), "x") == "92"
}
