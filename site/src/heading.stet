// The song's title and key, at the top of its sheet.
import ./editing
import ./library
import ./music/solfa { SongKey }
import ./music/song { Song, Title, max_title_size }
import ./wording { title_of }
import ./workspace

pub view Heading() {
  live title: Text = library.song.title

  <header>
    // The title keeps its keys, which would otherwise be shortcuts for the outline.
    <input
      class="title"
      aria-label="Title"
      placeholder="Untitled song"
      maxlength={max_title_size}
      value={@title}
      on.input={set_title(value)}
      on.keydown={event.stop_propagation()}
    />
    <p class="title">{title_of(library.song)}</p>
    <label>
      "Doh is"
      <select
        value={library.song.key}
        on.change={editing.revise(Song { ..library.song, key: value }, workspace.cursor)}
      >
        for choice in SongKey.all { <option value={choice.name}>{choice.label}</option> }
      </select>
    </label>
  </header>
}

fn set_title(text: Str) {
  title = Title.of(text) else return
  editing.revise(Song { ..library.song, title }, workspace.cursor, field: :title)
}
