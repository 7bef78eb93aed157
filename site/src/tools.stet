// What the buttons beside the figures do, and the keys that do the same.
import widgets/shortcuts { Command, Listener }
import ./show

pub table Tool | label: Str | keys: Str     | tip: Str {
  invent       | "Invent"   | "n"           | "Make up a new figure"
  tour         | "Tour"     | "t"           | "Go from figure to figure"
  mirror       | "Mirror"   | "m"           | "Repeat each drag six times round the field"
  undo         | "Undo"     | "mod+z"       | "Undo"
  redo         | "Redo"     | "mod+shift+z" | "Redo"
  pause        | "Pause"    | "p"           | "Stop the clubs in the air"
  help         | "Help"     | "?"           | "How it works"
}

pub const commands: List<Command<Tool>> =
  Tool.all.map(tool => Command { id: tool, label: tool.label, keys: tool.keys })

pub var shows_help = false
var listener = Listener()

pub fn use(tool: Tool) {
  match tool {
    :invent => show.learn(:invented)
    :tour => show.toggle_tour()
    :mirror => show.toggle_mirror()
    :undo => show.undo()
    :redo => show.redo()
    :pause => show.toggle_pause()
    :help => @shows_help = not @shows_help
  }
}

// A key that's held down repeats, which would soon fill the history and push the viewer's own work
// out of it. Enter would click a button each time.
pub fn asked_for(event: KeyEvent) -> Tool? {
  if event.repeat and event.key == "Enter" { event.prevent_default() }
  tool = try @listener.press(event, commands)
  if not event.repeat or tool is :undo | :redo { tool } else { none }
}
