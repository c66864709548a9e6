// What the page says in words.
import widgets/dialog
import widgets/shortcuts
import ../journey
import ./commands
import ./cursor
import ./keyboard
import ./studio
import ./tools { Tool }

pub view Announcement() {
  live title = studio.running.title()
  live announced = studio.running.show.announced_beat()
  live left = studio.running.show.beats_left()
  live played = studio.running.show.played
  live unreachable = studio.running.show.out_of_reach()

  <section class="announcement" class.now={@left == 0}>
    <h2>{@title}</h2>
    <progress aria-label="Beats played" value={@played} max={@played + @left}></progress>
    <p role="timer">
      if @left == 0 { "Beat {@announced}: now!" } else { "On beat {@announced}, {@left} to go" }
    </p>
    <p role="status" class="unreachable">
      if @unreachable > 0 { "{@unreachable.with_noun("window", "windows")} out of reach" }
    </p>
  </section>
}

pub view Hint(tool: Tool) {
  live is_watching = tool == :watch and tools.tool == :watch

  <p class="hint for-keys">{keyboard.hint}</p>
  <p class="hint">
    if @is_watching and cursor.window is some(window) {
      {journey.describe(studio.running.show, window)}
    } else if @is_watching
        and cursor.doorway is some(column)
        and studio.running.design.routes.offices[column].has_street_door {
      {studio.running.design.routes.door_name(column)}
    } else {
      {tool.hint}
    }
  </p>
}

pub view Help() {
  if commands.shows_help {
    <dialog.Dialog aria-label="How it works" on.close={commands.run(:help)}>
      <div class="stack">
        <header class="row">
          <h2>"How it works"</h2>
          <button class="end" on.click={commands.run(:help)}>"Close"</button>
        </header>
        <p>
          "On each beat, every office passes its lantern to the next window. Each window is "
          "traced back in time to a door and a beat, and its color is put in the line at that "
          "door. So what looks like confetti becomes the picture, for one beat."
        </p>
        <p>
          "A window that no new lantern will reach on that beat is outlined in pink. With the "
          "Route tool, look for a red cross, where a route stops, and join it to a green ring, "
          "where one starts from nothing."
        </p>
        <p>
          "A fork sends its lanterns down its two branches by turns, however far apart they "
          "arrive. If one branch is jammed, it feeds the other. A merge takes turns among the "
          "routes, forks and street doors that offer it a lantern, and passes over none for good."
        </p>
        <p>
          "A fork leaves gaps on both its branches. To fill them, fork two routes into each "
          "other. Two forks that lead to the same two windows trade on every beat, whether or "
          "not a lantern comes, unless a branch is jammed."
        </p>
        <p>
          "The Picture menu keeps two of your paintings. Blank canvas, or painting on a gallery "
          "picture, starts a new Your Picture, and the old one becomes Your Earlier Picture "
          "unless it's all midnight. Two is the limit, so starting a third drops the earlier one, "
          "and only Undo brings that back."
        </p>
        <p>
          "The Loading sheet plans one performance of the picture on show, from an empty city. It "
          "counts the lanterns of each paper, and lists what goes in at each door on each beat. "
          "A spare has flown before the picture forms, so it may be of any paper. Download the "
          "sheet as a file, or print it with a new page for each door. To see a door's number, "
          "point the Watch tool at it."
        </p>
        <p>
          "Tick Fewer spares on the sheet to open doors late. It leaves out the spares that go in "
          "before a door's first lantern of the picture, unless other lanterns need them to keep "
          "their beats and windows. Each door then stays shut until its first line."
        </p>
        <p>"To use a tool by the keys, Tab to the city. {keyboard.hint} Escape drops one."</p>
        <shortcuts.Sheet commands={commands.all}/>
      </div>
    </dialog.Dialog>
  }
}
