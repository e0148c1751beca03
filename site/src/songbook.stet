// The composer's songs: choosing one, and taking it to a file or to paper.
import browser
import icons { Icon }
import uploads
import widgets/dialog
import widgets/toasts
import ./library
import ./music/samples
import ./music/song { Bar, Song }
import ./printing
import ./wording { title_of }

var is_open = false

pub view Songbook() {
  <button
    class="ghost icon wide-only"
    aria-label="Print"
    data-tip="Print this sheet"
    on.click={printing.print()}
  >
    <Icon name={icons.printer}/>
  </button>
  <button class="ghost" on.click={@is_open = true}><Icon name={icons.list_music}/>"Songs"</button>
  if @is_open {
    <dialog.Sheet side={:right} aria-label="Songbook" on.close={@is_open = false}>
      <div class="stack">
        <div class="row">
          <h2>"Your songs"</h2>
          <button class="end" on.click={@is_open = false}>"Close"</button>
        </div>
        <SongList/>
        <h3>"Start another"</h3>
        <div class="row">
          <button class="primary" on.click={add(Song { bars: [Bar.silent(4)] })}>"New song"</button>
          <uploads.FileButton
            accept=".json"
            multiple={false}
            on.files={for file in value { open_file(file) }}
          >
            "Open a file"
          </uploads.FileButton>
        </div>
        <h3>"Or copy a sample"</h3>
        <div class="row">
          <button on.click={add(samples.wozani())}>"Three against two"</button>
          <button on.click={add(samples.cross_rhythms())}>"Harder cross-rhythms"</button>
        </div>
      </div>
    </dialog.Sheet>
  }
}

view SongList() {
  live listed = library.song_ids
    .filter_map(id => some((title_of(try library.saved_song(id)), copy id)))
    .sorted()

  <p class="muted">
    if library.has_unread_songs() {
      "Some of your songs couldn’t be read, and have been left as they are. Reloading may help. "
    } else if @listed.is_empty() {
      "There are none yet. "
    }
    "A song is saved in this browser whenever you change it. Download it to share it or keep it safe."
  </p>
  <ul class="list">
    for (title, id) in @listed key id {
      song = library.saved_song(id) else continue
      <li>
        <div>
          <button class="link" on.click={choose(id)}>{title}</button>
          <small>"{song.bars.size.with_noun("bar")}, doh is {song.key.label}"</small>
        </div>
        <button class="ghost icon" aria-label="Download {title}" on.click={download(song)}>
          <Icon name={icons.download}/>
        </button>
        <button class="ghost icon" aria-label="Delete {title}" on.click={delete(id, title)}>
          <Icon name={icons.trash_2}/>
        </button>
      </li>
    }
  </ul>
}

fn choose(id: Str) {
  library.open_song(id)
  @is_open = false
}

fn add(song: Song) {
  library.add_song(song)
  @is_open = false
}

fn download(song: Song) {
  Files.download(File([song.to_text()], "{title_of(song)}.json"))
}

action open_file(file: File) {
  queue if running

  if await Files.read_text(file) is some(text) and Song.from_text(text) is some(song) {
    add(song)
  } else {
    toasts.show("That file isn’t a song from this page.", kind: :error)
  }
}

action delete(id: Text, title: Text) {
  skip if running

  if await dialog.confirm("Delete “{title}” for good?", accept: "Delete", is_destructive: true) {
    library.delete_song(id)
  }
}
