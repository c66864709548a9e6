// What the buttons and the keys do.
import widgets/shortcuts { Keys }
import ./chimes
import ./paperwork
import ./studio
import ./tools
import ./zoom

pub table Command | label: Str             | keys: Str {
  watch           | "Watch"                | "w"
  paint           | "Paint"                | "p"
  route           | "Route"                | "r"
  fork            | "Fork"                 | "f"
  cut             | "Cut"                  | "c"
  undo            | "Undo"                 | "mod+z"
  redo            | "Redo"                 | "mod+shift+z"
  pause_or_play   | "Pause or play"        | "k"
  step            | "Play one beat"        | "."
  hurry           | "Hurry to the picture" | "h"
  zoom_in         | "Look closer"          | "i"
  zoom_out        | "Stand back"           | "o"
  chimes          | "Chimes"               | "m"
  loading_sheet   | "Loading sheet"        | "l"
  help            | "How it works"         | "?"
}

pub const all: List<shortcuts.Command<Command>> =
  Command.all.map(id => shortcuts.Command { id, label: id.label, keys: id.keys })

pub var shows_help = false

pub fn run(command: Command) {
  match command {
    :watch => tools.take_up(:watch)
    :paint => tools.take_up(:paint)
    :route => tools.take_up(:route)
    :fork => tools.take_up(:fork)
    :cut => tools.take_up(:cut)
    :undo => studio.undo_change()
    :redo => studio.redo_change()
    :pause_or_play => studio.pause_or_play()
    :step => studio.step()
    :hurry => studio.hurry()
    :zoom_in => zoom.scale_by(2)
    :zoom_out => zoom.scale_by(0.5)
    :chimes => chimes.toggle()
    :loading_sheet => paperwork.open()
    :help => @shows_help = not @shows_help
  }
}
