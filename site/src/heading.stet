// The song's title and key, at the top of its sheet.
import ./music/solfa { SongKey }
import ./music/song { Song, Title, max_title_size }
import ./wording { title_of }
import ./workspace

pub view Heading() {
  live title: Text = workspace.song.title

  <header>
    // The title keeps its keys, which would otherwise be shortcuts for the outline.
    <input
      class="title"
      aria-label="Title"
      placeholder="Untitled song"
      maxlength={max_title_size}
      value={@title}
      on.input={set_title(value)}
      on.keydown={event.stop_propagation()}
    />
    <p class="title">{title_of(workspace.song)}</p>
    <label>
      "Doh is"
      <select
        value={workspace.song.key}
        on.change={workspace.revise(Song { ..workspace.song, key: value }, workspace.cursor)}
      >
        for choice in SongKey.all { <option value={choice.name}>{choice.label}</option> }
      </select>
    </label>
  </header>
}

fn set_title(text: Str) {
  title = Title.of(text) else return
  workspace.revise(Song { ..workspace.song, title }, workspace.cursor, retouch: :title)
}
