// Moving between bars, and adding, copying and deleting them.
import icons { Icon }
import widgets/menus
import ./editing
import ./library
import ./music/song { Bar, Steps, Voice, max_bars, max_steps }
import ./order
import ./workspace { Cursor }

live at = workspace.cursor.bar
live bar_count = library.song.bars.size
live is_full = @bar_count == max_bars

pub view BarHeader() {
  <header>
    <button
      class="ghost icon"
      aria-label="Previous bar"
      disabled={@at == 0}
      on.click={workspace.select(start_of(@at - 1))}
    >
      <Icon name={icons.chevron_left}/>
    </button>
    <h2>"Bar {@at + 1} " <small>"of {@bar_count}"</small></h2>
    <button
      class="ghost icon"
      aria-label="Next bar"
      disabled={@at == @bar_count - 1}
      on.click={workspace.select(start_of(@at + 1))}
    >
      <Icon name={icons.chevron_right}/>
    </button>
    <select aria-label="Length of the bar" value={workspace.bar.steps} on.change={set_steps(value)}>
      for steps in 1..=max_steps { <option value={steps}>{steps.with_noun("step")}</option> }
    </select>
    <button
      class="ghost icon"
      aria-label="New bar"
      data-tip="New bar after this one"
      disabled={@is_full}
      on.click={order.insert_bar(Bar.silent(workspace.bar.steps), @at + 1)}
    >
      <Icon name={icons.square_plus}/>
    </button>
    <BarMenu/>
  </header>
}

view BarMenu() {
  <menus.Menu class="ghost icon" aria-label="More for this bar">
    view label() { <Icon name={icons.ellipsis}/> }
    <menus.MenuItem
      disabled={@is_full}
      on.click={order.insert_bar(library.song.bars[@at], @at + 1)}
    >
      "Repeat this bar"
    </menus.MenuItem>
    <menus.MenuItem
      disabled={@is_full}
      on.click={order.insert_bar(library.song.bars[@at], @bar_count)}
    >
      "Repeat it at the end"
    </menus.MenuItem>
    <menus.MenuItem
      disabled={@is_full}
      on.click={order.insert_bar(Bar.silent(workspace.bar.steps), @at)}
    >
      "New bar before it"
    </menus.MenuItem>
    for voice in Voice.all {
      if voice == workspace.cursor.voice { continue }
      <menus.MenuItem on.click={copy_line_to(voice)}>
        "Copy {workspace.cursor.voice.label} to {voice.label}"
      </menus.MenuItem>
    }
    <menus.MenuItem disabled={@bar_count == 1} on.click={order.delete_bar(@at)}>
      "Delete this bar"
    </menus.MenuItem>
  </menus.Menu>
}

pub fn start_of(bar: Int) -> Cursor { Cursor { bar, voice: workspace.cursor.voice } }

fn set_steps(steps: Steps) {
  editing.revise(library.song.with_steps(@at, steps), start_of(@at))
}

fn copy_line_to(voice: Voice) {
  editing.revise(library.song.with_line(@at, voice, workspace.line), Cursor { bar: @at, voice })
}
