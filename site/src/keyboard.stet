// The page's keyboard shortcuts.
import widgets/shortcuts { Command }
import ./editing
import ./history
import ./rows
import ./tools { Tool, edit_for }
import ./typing

pub type Shortcut = tool(Tool) | split | merge | undo | redo

pub const commands: List<Command<Shortcut>> = Tool.all.map(tool => Command {
  id: Shortcut.tool(tool),
  label: tool.label,
  keys: tool.keys,
})
  + [
    Command { id: Shortcut.split, label: "Split in 2", keys: "mod+/" },
    Command { id: Shortcut.merge, label: "Merge", keys: "mod+j" },
    Command { id: Shortcut.undo, label: "Undo", keys: "mod+z" },
    Command { id: Shortcut.redo, label: "Redo", keys: "mod+shift+z" },
  ]

var listener = shortcuts.Listener()

pub fn press(event: KeyEvent) {
  // The outline is made of text fields, whose own undo knows nothing of the song. So these
  // shortcuts are taken even from a field.
  key = KeyEvent { ..event, in_text_field: false }
  shortcut = @listener.press(key, commands) else return

  // If Ctrl+Z takes back some typing, it undoes nothing else.
  has_closed_draft = typing.exit_by(if shortcut == :undo { :undo_key } else { :other_shortcut })
  if has_closed_draft and shortcut == :undo { return }

  match shortcut {
    :tool(tool) => editing.edit_picked(edit_for(tool))
    :split => editing.edit_picked(:local(:split(2)))
    :merge => tools.merge()
    :undo => history.undo_step()
    :redo => history.redo_step()
  }

  rows.focus_cursor()
}
