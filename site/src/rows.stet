// The rows of the outline: one for each beat of the voice, and one for each part inside it.
import browser
import ./editing
import ./music/part { Sound, Syllable, Weight, max_syllable_size, max_weight, part_at }
import ./music/score { Lane }
import ./music/span { Span }
import ./ruler { percent }
import ./typing
import ./wording { place_label }
import ./workspace

type Content = sound(Sound) | parts(Int)
data Row { path: List<Int>, span: Span, content: Content }

type Column = note | syllable

live rows = rows_of(workspace.bar.lane(workspace.cursor.voice))

// The keys stay in the column where she last typed.
var column = Column.note

fn rows_of(lane: Lane) -> List<Row> {
  sounds = lane.cells.map(it => Row { path: it.path, span: it.span, content: :sound(it.sound) })
  groups =
    lane.groups.map(it => Row { path: it.path, span: it.span, content: :parts(it.weights.size) })
  (sounds + groups).sorted_by(row => row.path[..])
}

fn cursor_position() -> Int? { @rows.find_where(row => row.path == workspace.cursor.path) }

pub fn focus_cursor() { focus_row(cursor_position() else return) }

fn focus_row(position: Int) {
  row = @rows.get(position) else return
  Window.focus(
    if row.content is :sound(_) { "{@column.name}-{position}" } else { "group-{position}" }
  )
}

// Enter passes over the groups, so that a line of words can be typed straight through.
fn focus_next_sound(position: Int) {
  skipped = @rows[position + 1..].find_where(row => row.content is :sound(_)) else return
  focus_row(position + 1 + skipped)
}

fn move_by_key(event: KeyEvent, position: Int) {
  if event.ctrl or event.meta or event.alt or event.shift { return }
  match event.key {
    "ArrowUp" => focus_row(position - 1)
    "ArrowDown" => focus_row(position + 1)
    "Enter" => {
      // The last row keeps the focus, and so gets no blur.
      typing.exit_by(:leave_field)
      focus_next_sound(position)
    }
    else => return
  }

  event.prevent_default()
}

pub view Rows() {
  task keep_in_view {
    restart on workspace.cursor

    await next_draw()

    // On a phone the rows don't scroll by themselves, so this would pull the chart out of sight.
    if cursor_position() is some(position) and Window.matches_media("(min-width: 56rem)") {
      Window.scroll_into_view("row-{position}")
    }
  }

  <div class="headings" aria-hidden="true">
    <span>"Beat, note and syllable"</span>
    <span>"Weight"</span>
    <span>"Steps"</span>
  </div>
  <ol class="rows" tabindex="-1">
    for position, row in @rows key position { <OutlineRow row={row} position={position}/> }
  </ol>
}

view OutlineRow(row: Row, position: Int) {
  live name = place_label(row.path)
  live weight = Int(part_at(workspace.line.beats, row.path)?.weight else 1)

  fn weigh(chosen: Int) {
    workspace.select_path(row.path)
    editing.edit_picked(:local(:weigh(Weight.of(chosen) else return)))
  }

  <li
    id="row-{position}"
    class="level-{row.path.size}"
    aria-current={workspace.cursor.path == row.path}
    on.focusin={workspace.select_path(row.path)}
    on.pointerdown={workspace.select_path(row.path)}
  >
    <div class="content" on.keydown={move_by_key(event, position)}>
      <span class="place">{row.path.map(at => "{at + 1}").join(".")}</span>
      match row.content {
        :sound(sound) => {
          <NoteField sound={sound} path={row.path} position={position}/>
          <SyllableField sound={sound} path={row.path} position={position}/>
        }
        :parts(count) => <button
          id="group-{position}"
          class="plain group"
          aria-label="{@name}, in {count} parts"
          on.click={workspace.select_path(row.path)}
        >
          "in {count} parts"
        </button>
      }
    </div>
    <select aria-label="Weight of {@name}" value={@weight} on.change={weigh(value)}>
      for choice in 1..=max_weight { <option value={choice}>"×{choice}"</option> }
    </select>
    <div class="length">
      {row.span.length().times(workspace.bar.steps).label()}
      <span class="track">
        <span
          style.left="{percent(row.span.start())}%"
          style.width="{percent(row.span.length())}%"
        ></span>
      </span>
    </div>
  </li>
}

view NoteField(sound: Sound, path: List<Int>, position: Int) {
  live typed = typing.unfinished_text(path)
  live is_wrong = @typed is not none and typing.is_mistyped
  live written: Text = match sound {
    :note(note) => note.pitch.label()
    :tie => "-"
    :rest => ""
  }

  fn type_in(text: Str, input: InputEvent?) {
    workspace.select_path(path)
    typing.type_note(text, sound, input is some(change) and change.input_type.starts_with("delete"))
  }

  <input
    id="note-{position}"
    class="note"
    aria-label="Note of {place_label(path)}"
    aria-invalid={@is_wrong}
    placeholder="rest"
    autocomplete="off"
    autocapitalize="off"
    spellcheck="false"
    value={@typed else @written}
    on.input={type_in(value, browser.event_of(event.handle)?.as<InputEvent>())}
    on.focus={enter_field(:note)}
    on.blur={typing.exit_by(:leave_field)}
  />
  if @is_wrong {
    <small class="hint" role="alert">
      "Type d r m f s l or t, with , for low or ' for high. A dash is a tie."
    </small>
  }
}

view SyllableField(sound: Sound, path: List<Int>, position: Int) {
  live written: Text = if sound is :note(note) { note.syllable } else { "" }

  fn type_in(text: Str) {
    workspace.select_path(path)
    editing.type_syllable(Syllable.of(text) else return)
  }

  <input
    id="syllable-{position}"
    aria-label="Syllable of {place_label(path)}"
    placeholder={if sound is :tie { "held" } else if sound is :note(_) { "syllable" } else { "" }}
    maxlength={max_syllable_size}
    autocomplete="off"
    autocapitalize="off"
    spellcheck="false"
    value={@written}
    on.input={type_in(value)}
    on.focus={enter_field(:syllable)}
  />
}

// The text is selected, so that typing replaces it.
fn enter_field(entered: Column) {
  @column = entered
  if document.active_element?.as<HTMLInputElement>() is some(field) { field.select() }
}
