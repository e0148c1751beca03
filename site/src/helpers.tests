import test_tabs { BrowserTab, css }

// Reads a voice's bar off the chart, as in "s l ·".
pub fn notes(tab: BrowserTab, bar: Int, voice: Str) -> Text {
  tab.texts(css("#bar-{bar} .voice-{voice} .cell > :first-child")).join(" ")
}

pub fn words(tab: BrowserTab, bar: Int, voice: Str) -> Text {
  tab.texts(css("#bar-{bar} .voice-{voice} .syllable"))
    .filter(word => not word.is_empty())
    .join(" ")
}

// Reads each row's length in steps off the outline.
pub fn lengths(tab: BrowserTab) -> Text { tab.texts(css(".rows .length")).join(" ") }
