// The buttons under the outline, and the keys that do the same jobs.
import icons { Icon }
import ./editing
import ./music/edits { Edit }
import ./music/solfa { Degree, Octave, Pitch, major_scale }
import ./typing
import ./workspace

pub table Tool | label: Str | keys: Str             | tip: Str {
  dot          | "Dot"      | "mod+."               | "Make the note half as long again, with time from the next"
  indent       | "Indent"   | "mod+]"               | "Squeeze it into the time of the one before"
  outdent      | "Outdent"  | "mod+["               | "Take it back out of its parent"
  add          | "Add"      | "mod+enter"           | "Add another after it, at the same level"
  remove       | "Remove"   | "mod+shift+backspace" | "Share its time among its neighbors. A whole beat becomes a rest first"
  earlier      | "Earlier"  | "mod+up"              | "Swap it with the one before"
  later        | "Later"    | "mod+down"            | "Swap it with the one after"
}

pub table edit_for(tool: Tool) -> Edit {
  :dot     => :dot
  :indent  => :local(:indent)
  :outdent => :local(:outdent)
  :add     => :local(:add_after)
  :remove  => :local(:remove)
  :earlier => :local(:move_earlier)
  :later   => :local(:move_later)
}

pub view Tools() {
  <div class="tools">
    // A click and a tap both send a mousedown, just before the note's field loses the focus.
    <div
      class="keys"
      role="group"
      aria-label="Sound"
      on.mousedown={if not event.target_is_self { typing.exit_by(:pitch_key) }}
    >
      for degree in major_scale {
        <button
          class="degree"
          aria-pressed={workspace.note?.pitch.degree == degree}
          on.click={write_degree(degree)}
        >
          {degree.name}
        </button>
      }
      <button
        aria-label="Octave down"
        data-tip="Octave down"
        disabled={shifted(-1) is none}
        on.click={shift(-1)}
      >
        <Icon name={icons.chevrons_down}/>
      </button>
      <button
        aria-label="Octave up"
        data-tip="Octave up"
        disabled={shifted(1) is none}
        on.click={shift(1)}
      >
        <Icon name={icons.chevrons_up}/>
      </button>
    </div>
    <div class="keys">
      <button class="word" on.click={editing.edit_picked(:local(:write(:rest)))}>"Rest"</button>
      <button
        class="word"
        data-tip="Hold the note before"
        on.click={editing.edit_picked(:local(:write(:tie)))}
      >
        "Tie"
      </button>
      <span>"Split in"</span>
      for pieces in 2..=5 {
        <button
          aria-label="Split in {pieces}"
          on.click={editing.edit_picked(:local(:split(pieces)))}
        >
          "{pieces}"
        </button>
      }
      <button class="word" data-tip="Make the parts one again" on.click={merge()}>"Merge"</button>
    </div>
    <div class="keys" role="group" aria-label="Arrange">
      for tool in Tool.all {
        <button
          class="ghost arrange"
          data-tip={tool.tip}
          on.click={editing.edit_picked(edit_for(tool))}
        >
          <ToolIcon tool={tool}/>
          {tool.label}
        </button>
      }
    </div>
  </div>
}

view ToolIcon(tool: Tool) {
  match tool {
    :dot => <Icon name={icons.circle_small} style.fill="currentColor"/>
    :indent => <Icon name={icons.arrow_right_to_line}/>
    :outdent => <Icon name={icons.arrow_left_to_line}/>
    :add => <Icon name={icons.plus}/>
    :remove => <Icon name={icons.x}/>
    :earlier => <Icon name={icons.arrow_up}/>
    :later => <Icon name={icons.arrow_down}/>
  }
}

fn write_degree(degree: Degree) {
  editing.write_pitch(Pitch { degree, octave: workspace.note?.pitch.octave else 0 })
}

fn shifted(octaves: Int) -> Pitch? {
  pitch = try workspace.note?.pitch
  Pitch { ..pitch, octave: try Octave.of(pitch.octave + octaves) }
}

fn shift(octaves: Int) { editing.write_pitch(shifted(octaves) else return) }

// From a note, Merge applies to its parent, so that it reverses a split.
pub fn merge() {
  path = workspace.cursor.path
  is_sound = workspace.bar.lane(workspace.cursor.voice).cells.any(cell => cell.path == path)
  if is_sound and path.size > 1 { workspace.select_path(path[..path.size - 1]) }
  editing.edit_picked(:local(:merge))
}
