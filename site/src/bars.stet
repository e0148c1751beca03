// Moving between bars, and adding, copying and deleting them.
import icons { Icon }
import widgets/menus
import ./music/song { Bar, Steps, Voice, max_bars, max_steps }
import ./workspace { Cursor }

live at = workspace.cursor.bar
live bar_count = workspace.song.bars.size
live is_full = @bar_count == max_bars

pub view BarHeader() {
  <header>
    <button
      class="ghost icon"
      aria-label="Previous bar"
      disabled={@at == 0}
      on.click={workspace.select(start_of(@at - 1))}
    >
      <Icon name={icons.chevron_left}/>
    </button>
    <h2>"Bar {@at + 1} " <small>"of {@bar_count}"</small></h2>
    <button
      class="ghost icon"
      aria-label="Next bar"
      disabled={@at == @bar_count - 1}
      on.click={workspace.select(start_of(@at + 1))}
    >
      <Icon name={icons.chevron_right}/>
    </button>
    <select aria-label="Length of the bar" value={workspace.bar.steps} on.change={set_steps(value)}>
      for steps in 1..=max_steps { <option value={steps}>{steps.with_noun("step")}</option> }
    </select>
    <button
      class="ghost icon"
      aria-label="New bar"
      data-tip="New bar after this one"
      disabled={@is_full}
      on.click={insert(Bar.silent(workspace.bar.steps), @at + 1)}
    >
      <Icon name={icons.square_plus}/>
    </button>
    <BarMenu/>
  </header>
}

view BarMenu() {
  <menus.Menu class="ghost icon" aria-label="More for this bar">
    view label() { <Icon name={icons.ellipsis}/> }
    <menus.MenuItem disabled={@is_full} on.click={insert(workspace.song.bars[@at], @at + 1)}>
      "Repeat this bar"
    </menus.MenuItem>
    <menus.MenuItem disabled={@is_full} on.click={insert(workspace.song.bars[@at], @bar_count)}>
      "Repeat it at the end"
    </menus.MenuItem>
    <menus.MenuItem disabled={@is_full} on.click={insert(Bar.silent(workspace.bar.steps), @at)}>
      "New bar before it"
    </menus.MenuItem>
    for voice in Voice.all {
      if voice == workspace.cursor.voice { continue }
      <menus.MenuItem on.click={copy_line_to(voice)}>
        "Copy {workspace.cursor.voice.label} to {voice.label}"
      </menus.MenuItem>
    }
    <menus.MenuItem disabled={@bar_count == 1} on.click={delete()}>
      "Delete this bar"
    </menus.MenuItem>
  </menus.Menu>
}

pub fn start_of(bar: Int) -> Cursor { Cursor { bar, voice: workspace.cursor.voice } }

fn insert(bar: Bar, position: Int) {
  var song = copy workspace.song
  song.bars.insert(position, bar)
  workspace.revise(song, start_of(position))
}

fn delete() {
  var song = copy workspace.song
  _ = song.bars.remove(@at)
  workspace.revise(song, start_of(min(@at, @bar_count - 2)))
}

fn set_steps(steps: Steps) {
  var song = copy workspace.song
  edit bar = song.bars[@at]

  // A bar that hasn't been written in yet goes on having a beat on each step.
  if bar == Bar.silent(bar.steps) { bar = Bar.silent(steps) } else { bar.steps = steps }
  workspace.revise(song, start_of(@at))
}

fn copy_line_to(voice: Voice) {
  var song = copy workspace.song
  song.bars[@at].lines[Int(voice)] = workspace.line
  workspace.revise(song, Cursor { bar: @at, voice })
}
