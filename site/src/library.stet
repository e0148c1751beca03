// The songs that are saved in the browser, and which of them is open.
import page
import storage
import ./history
import ./music/samples
import ./music/song { Song }
import ./workspace { Cursor }

// Earlier versions saved a newcomer's song under this id, without noting that it was open.
const first_id = "first"

// The sample stands in when there's no song to open, and is only saved once it's been changed. Its
// id is a new one, since a song that seems to be missing may just not have been read.
var sample_id = "{page.uuid()}"

// Storage won't take a type that contains itself, so each song is kept as its text.
live saved = storage.records<Text>("songs", on.outside_change: history.forget())
live last_opened = storage.slot<Text>("open-song", first_id, on.outside_change: history.forget())

pub live is_loading = @saved.is_loading
pub live song_ids = @saved.all.keys()
live opened = song_or_sample(@last_opened.value)
pub live song_id: Text = @opened.0
pub live song: Song = @opened.1

pub fn saved_song(id: Str) -> Song? { Song.from_text(try @saved.all.get(id)) }

pub fn has_unread_songs() -> Bool {
  @saved.is_unavailable
    or not @saved.unreadable.is_empty()
    or @song_ids.any(id => saved_song(id) is none)
}

fn song_or_sample(id: Str) -> (Text, Song) {
  if saved_song(id) is some(found) { return (id, found) }
  (@sample_id, saved_song(@sample_id) else samples.wozani())
}

pub fn save(changed: Song) {
  id: Text = @song_id
  @saved.set(id, changed.to_text())
  if @last_opened.value != id { @last_opened.set(id) }
}

pub fn open_song(id: Str) {
  if id != @song_id { switch_to(id) }
}

fn switch_to(id: Str) {
  workspace.move_to(Cursor {}, :opened)
  @last_opened.set(id)
  history.forget()
}

pub fn add_song(added: Song) {
  id = "{page.uuid()}"
  @saved.set(id, added.to_text())
  open_song(id)
}

pub fn delete_song(id: Str) {
  was_open = id == @song_id
  @saved.remove(id)
  if was_open {
    switch_to(@song_ids.first_where(it => saved_song(it) is not none) else @sample_id)
  }
}
