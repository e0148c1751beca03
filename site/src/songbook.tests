import json
import test_tabs { css, open_tab, role }
import ./helpers { notes, words }

with test_tabs

test "each song keeps its own changes, through a reload" {
  tab = open_tab("/")
  tab.type("Syllable of beat 1", "Yi-")
  tab.click("Songs")
  tab.click("New song")
  expect tab.is_disabled("Undo")
  tab.click("m")
  tab.reload()
  expect notes(tab, 1, "leader") == "m · · ·"
  tab.click("Songs")
  expect tab.texts(css(".list .link")) == ["Untitled song", "Wozani sicule"]
  tab.click("Wozani sicule")
  expect words(tab, 1, "leader") == "Yi- za- ni"
}

test "a song is only deleted once that's confirmed" {
  tab = open_tab("/")
  tab.type("Title", "Draft")
  tab.click("Songs")
  tab.click("Delete Draft")
  tab.click("Cancel")
  expect tab.count(css(".list li")) == 1
  tab.click("Delete Draft")
  tab.click("Delete")
  expect tab.count(css(".list li")) == 0
}

test "a downloaded song opens in another browser" {
  tab = open_tab("/")
  for _ in 0..3 { tab.click("Split in 2") }
  tab.click("Songs")
  tab.click("Download Wozani sicule")

  phone = open_tab("/", browser: "phone")
  phone.add_file("song.json", "application/json", tab.downloads()[0].body)
  phone.click("Songs")
  phone.type(css("input[type=file]"), "song.json")
  expect notes(phone, 1, "leader") == "s s s s l s"
}

test "a file that isn't a valid song is refused" {
  song = samples.wozani().to_text()
  too_deep = `{"bars":[{"steps":1,"lines":[{"beats":[` + `{"body":{"group":[`.repeat(10_000)
  text = each("hello", `{"bars":[]}`, song.replace(`"weight":2`, `"weight":0`), too_deep)
  tab = open_tab("/")
  tab.add_file("song.json", "application/json", text.bytes)
  tab.click("Songs")
  tab.type(css("input[type=file]"), "song.json")
  expect tab.is_visible("That file isn’t a song from this page.")
  expect tab.count(css(".list li")) == 0
}

test "two tabs share a song, and Undo in one can't erase the other's work" {
  (first, second) = (open_tab("/"), open_tab("/"))
  first.click("Alto, bar 4, beat 1: m son-")
  first.click("f")
  helpers.choose(second, "Delete this bar")
  expect notes(first, 3, "alto") == "f d ·" and notes(second, 3, "alto") == "f d ·"
  expect first.texts(css("h2")) == ["Bar 1 of 3"] and first.is_disabled("Undo")
}

test "a saved song that can't be read isn't overwritten" {
  tab = open_tab("/")
  tab.store_file("songs/first", `"damaged"`.bytes)
  tab.reload()
  tab.click("m")
  tab.reload()
  expect notes(tab, 1, "leader") == "m l s"
  expect tab.stored_file("songs/first")?.body.utf8_lossy() == `"damaged"`
}

test "a saved song that's been cut short isn't overwritten" {
  tab = open_tab("/")
  tab.store_file("songs/first", `"{\"title\":\"Siya`.bytes)
  tab.reload()
  tab.click("m")
  tab.reload()
  expect notes(tab, 1, "leader") == "m l s"
  expect tab.stored_file("songs/first")?.body.utf8_lossy() == `"{\"title\":\"Siya`
}

// A song that seems to be missing may be one that the browser wouldn't read this time.
test "whatever keeps her song from opening, nothing is saved in its place" {
  id = each("first", "hers")
  record: List<u8>? =
    each(none, some([]), some([0xff]), some(concat(["\{}"])), some(concat([`"7"`])))
  tab = open_tab("/")
  if id != "first" { tab.store(:local, "open-song", `"hers"`) }
  if record is some(bytes) { tab.store_file("songs/{id}", bytes) }
  tab.reload()
  for step in ["m", "Undo", "Redo"] { tab.click(step) }
  tab.reload()
  expect notes(tab, 1, "leader") == "m l s"
  expect tab.stored_file("songs/{id}")?.body == record
}

test "deleting another song leaves hers open, with its Undo" {
  tab = open_tab("/")
  tab.type("Title", "Old")
  tab.click("Songs")
  tab.click("New song")
  tab.click("m")
  tab.click("Songs")
  tab.click("Delete Old")
  tab.click("Delete")
  tab.click("Close")
  expect notes(tab, 1, "leader") == "m · · ·" and not tab.is_disabled("Undo")
}

test "only deleting the open song closes it, and then another of hers opens" {
  titles: List<Text> = ["A", "B", "C"]
  (opened, deleted) = (titles[each(0..3)], titles[each(0..3)])
  tab = open_tab("/")
  tab.store_file("songs/0", `"damaged"`.bytes)
  for title in titles {
    tab.click("Songs")
    tab.click("Three against two")
    tab.type("Title", title)
  }

  for step in ["Songs", opened, "Next bar", "t", "Songs", "Delete {deleted}", "Delete"] {
    tab.click(step)
  }

  left = tab.texts(css(".list .link"))
  expect left == titles.filter(title => title != deleted)
  tab.click("Close")
  if opened == deleted {
    expect left.has(tab.value("Title")) and tab.is_disabled("Undo")
  } else {
    expect tab.value("Title") == opened and tab.texts(css("h2")) == ["Bar 2 of 4"]
    tab.click("Undo")
    expect notes(tab, 2, "leader") == "m r d ·"
  }
}

test "the songbook says when it has a song that it can't read, and only then" {
  record = each(`"damaged"`, `"cut sho`, json.encode(samples.wozani().to_text()))
  tab = open_tab("/")
  tab.store_file("songs/first", record.bytes)
  tab.reload()
  tab.click("Songs")
  is_listed = tab.count(css(".list li")) == 1
  expect tab.has_text(role(:dialog), "couldn’t be read") == not is_listed
  expect not tab.has_text(role(:dialog), "There are none yet.")
}
