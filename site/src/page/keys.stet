// The keyboard shortcuts.
import widgets/shortcuts { Command, Listener }
import ./studio
import ./toolbar
import ./tools { Tool }

type Action = pick(Tool) | start_block

var listener = Listener()

live commands = Tool.all.map(tool => Command {
  id: Action.pick(tool),
  label: tool.label,
  keys: tool.shortcut,
}) + [Command { id: Action.start_block, label: "Start a block where there’s room", keys: "b" }]

pub fn press(event: KeyEvent) {
  chosen = @listener.press(event, @commands) else return
  match chosen {
    :pick(tool) => toolbar.pick(tool)
    :start_block => studio.start_block_anywhere(toolbar.style)
  }
}
