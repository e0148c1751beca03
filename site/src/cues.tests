import test_tabs { css, open_tab }

test "the cues list the syllables that fall together, and the breaths, in order" with test_tabs {
  tab = open_tab("/")
  tab.click("Cues")
  rows = tab.texts(css(".cues td")).chunks(7).list().map(cells => cells.join("|"))
  expect rows == [
    "1|1 of 6|Enter together|Wo- (s)|||Wo- (d)",
    "2|1 of 6|Enter together|si- (m)|||wo- (d)",
    "2|4 of 6|Enter together||ma (s,)|ma (m)|za (d)",
    "2|6 of 6|Breathe for 1/3 step||||",
    "3|1 of 12|All four enter|ka- (l)|ka- (f)|ka- (d')|ka- (f)",
    "3|4 of 12|Enter together||nye (f)||nye (f)",
    "3|7 of 12|Enter together|nye (t)|ka- (r)||ka- (s)",
    "3|10 of 12|Enter together||nye (r)|nye (s)|nye (s,)",
    "4|1 of 12|All four enter|son- (s)|son- (m)|son- (d')|son- (d)",
    "4|7 of 12|Enter together||ke (d)|ke (s)|ke (d)",
    "4|10 of 12|Breathe for 1/2 step||||",
  ]
}
