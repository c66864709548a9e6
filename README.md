# Lanterns Passed Between Windows

This is a web page for planning a lantern festival in a city of 1,794 windows. Lanterns float over
the river to the street doors, every office passes its lantern to the next window on each beat, and
the top floors let them fly. It looks like confetti until, for one beat, the whole skyline is a
picture.

You paint the picture, and draw the routes that the lanterns follow. The program traces each window
back in time to a door and a beat, and plays the festival for you to watch. It also gives you a
loading sheet, which says what to buy, and which lantern goes in at each door on each beat.

## Run it

It's written in Stet, and needs a browser that has WebGPU. Run these from the project's top.

    stet run      # serves the page, and prints the address to open
    stet prove    # proves the rules
    stet test     # runs the tests, which need Chromium

The page opens on a gallery of eight pictures, which form one after another. To plan your own:

1. Open the **Chains** menu, and choose **Straight up.** Each column of windows now leads from its
   own street door to the roof.
2. Open the **Picture** menu, and choose **Blank canvas.** Every window is now meant to be midnight
   blue, and you're holding the brush.
3. Move the slider all the way to the left for the smallest brush, and click the red circle.
4. Drag across the five windows on the top floor of the leftmost tower.
5. Press H to hurry to the picture, and watch your red line form.
6. Click **Loading sheet,** which has a clipboard on it, or press L. Apart from its notes, it begins
   like this.

       Your Picture
       Forms on beat 49   72 doors   3,528 lanterns   1,734 spares
       1,789 midnight   5 red

       Door 1, in column 1   49 lanterns
       Beats 1–35: 35 spare
       Beat 36: 1 red
       Beats 37–49: 13 midnight

Those last three are door 1's lines. Its keeper first puts in 35 spares, which may be of any color,
since they'll have flown before the picture forms. The red lantern goes in on beat 36, and climbs to
the 14th floor by beat 49. The 13 midnight lanterns behind it fill the floors below. You can print
the sheet to hand out to the doorkeepers, or download it.

To go further, reshape the routes with the **Route, Fork** and **Cut** tools. Windows that no
lantern will reach are outlined in pink. With the **Watch** tool, point at a window to see its
lantern's journey. You can also pause, step, zoom in and turn on the chimes. Press `?` for the keys.

## Words used here

- A lantern's color is its **paper.**
- A **route,** or chain, leads from window to neighboring window. It may begin at a **street door**
  and end at a **roof door.** A **full loop** is a route that leads back to itself and has a lantern
  in every window.
- A **fork** is a window that leads two ways, which are its **branches.** A **merge** is a window
  that several ways lead to. Each window or street door that feeds a merge is one of its **givers.**
- A **weave** is a ready-made set of routes that wind through the towers, like the one that the page
  opens with. A **storm** breaks a few routes, as a puzzle for you to mend. Both are in the Chains
  menu.
- Your **design** is your routes, your paintings and whether the gallery is on show. A **stroke** is
  one click or drag of a tool.
- A **show** begins with an **announcement** of a picture and a beat, and ends when the picture
  forms on that beat. The **evening** is all the shows since the page was loaded, and its first
  starts from an empty city.
- A **tangle** is something that the tests make: one tower with random forks, merges, loops and dead
  ends all over it.

## What's proved

These hold for any picture and any routes, even if they're redrawn in the middle of a show.

- **On the announced beat, every window marked reachable holds exactly its intended color.** That's
  its color in the picture that's on show, whichever was chosen and whenever.
- **A window never holds two lanterns.** No two are sent to the same window, and none is copied.
- **Lanterns enter only by street doors, and leave only by roof doors.** In between, each one waits
  or goes to a neighboring window that its route leads to.
- **No lantern changes color** between those doors.
- **Planning always finishes.** Planning a show, listing its lanterns for the sheet, running the
  clock and tracing a journey always end, and never panic.

Many of the finer rules are proved as well, including who takes the next turn, which paintings are
kept, and that following the loading sheet forms the picture. Each of those is marked **Proved**
under [Rules and limits](#rules-and-limits).

The proofs stop at these points.

- Nothing bounds how long planning takes, though test/planning-work.sh limits the work of the
  slowest beats that are known. Running out of memory or stack isn't covered, nor is a festival of
  2^56 beats. A trace goes at most 600 calls deep, which a test tries.
- The tools, the views, the search for fewer spares and most of the drawing aren't proved free of
  panics.
- The towers' heights, and each window's column and floor, are taken from skyline.stet, and are only
  tested.

## What's only tested

No rule below is proved unless it's marked so. In particular, these are only tested.

- The tools and menus are tested with a mouse, emulated fingers and the keys. That they ask for the
  right change, and that the page hands the right design to the festival and to the sheet, isn't
  proved.
- Tests cover the clock's pace, Undo, saving and the use of two tabs.
- Tests read back the sheet's totals, its count of windows out of reach, its words, its file and its
  printout. They play doorkeepers who have only their lines, on tangles and on a sheet of 18,000
  lines.
- Tests read the page's words, and pixels from the lanterns indoors, afloat and aloft, and from the
  rooms, street doors, reflection, outlines, route marks and traced journey.

The walls, the crowd and the clouds have only been looked at. The chimes' notes are tested, but
nobody has listened to them. The Print button, and the printout's page breaks and colors, were
checked by hand in Chromium, with PDFs of up to 183 pages. Other browsers, a real GPU and a real
touch screen haven't been tried.

## Rules and limits

### Shows

- **Proved:** The announced beat is the first that's 16 after new lanterns last gained ground, or
  else the 600th. New lanterns are those that came in after the announcement. They gain ground when
  they're in more windows than on any beat since then.
- **Proved:** A window is marked reachable just when it will hold a new lantern on that beat. In the
  evening's first show, only the windows that will be empty are left out, and a window with a street
  door never is.
- A show waits no longer than that, so a very slow route may be outlined though it isn't broken. A
  few merges in a row can be enough, even if the first show reached every window.
- The ready-made routes reach every window by the announced beat. That's tried on a few weaves.
- A change of design makes a new announcement, and replaces the lanterns that wait on the river. A
  reload starts the evening again.
- **Proved:** The festival plays the design that it's given: its routes, and the painting that's on
  show or else the gallery's picture. A change waits only for the current beat to end, and leaves
  the lanterns indoors as they are.
- **Proved:** However long a frame takes, the clock doesn't skip the announced beat. Pausing,
  stepping or hurrying toward that beat doesn't move it.
- **Proved:** Every reachable window has a traced journey, and it's the one that its lantern really
  takes, beat by beat and in its color. The door number and beat that the Watch tool gives for it
  are only tested.
- The page stands still while a show is planned, so a huge design may stall it. The slowest that's
  known is a route of 936 windows that are each forked backward. It takes about 8 seconds in native
  code, though a review that tried such routes saw under a second.

### Waiting and merges

- A lantern waits if it's someone else's turn or its route stops, and so does the line behind it.
- **Proved:** No lantern waits, indoors or at a door, while the window that it's offered to is left
  empty. A full loop turns on each beat on which nobody outside offers it a lantern.
- **Proved:** A merge that has room serves the giver that it has gone longest without, of those that
  offer a lantern. That may be a plain route, a fork or a street door. So it never serves one giver
  twice while another waits, and one that offers less often keeps its place in line. A way that's
  redrawn keeps the old way's place.
- Full routes and doors therefore share a merge equally, which is only tested.

### Forks

A branch **has room** on a beat if its first window is empty or passes its lantern on, and is
otherwise **jammed.** So at a busy merge, a fork waits to be served. A **pair** is two forks that
lead to the same two windows, or to the same window and the sky, as in a weave.

- Forking a window again replaces one of its two branches, and routing through it leaves one way.
  Either branch of a new or redrawn fork may go first.
- **Proved:** A fork never sends two lanterns in a row the same way, however far apart they arrive,
  unless its other branch has been without room since the first. The exception is a pair that trades
  by the beat.
- **Proved:** If the branch whose turn it is has no room and the other has, a fork offers its
  lantern to the other. It may hold off for one beat, the first since its last lantern on which that
  branch has no room.
- The turn stays where it is meanwhile. A fork holds off if going the other way is what would make
  the room, as at a full loop. Where routes have no loops, an unpaired fork leaves its turn only on
  the very beat of a jam. No fork goes out of turn to free another.
- That the lantern then gets away is only tested. A fork doesn't keep one through ten beats on which
  a branch has room, unless each branch is a full loop that stops whenever it's offered a lantern.
  Such a fork stays stuck, even if a loop leads back through the fork itself. slow/every-tangle.sh
  tries this on 65,536 tangles, with and without added pairs.
- **Proved:** A pair trades by the beat just when its two forks were drawn on opposite beats. Each
  then offers its lantern one way on even beats and the other way on odd ones, unless that branch
  has been without room since the fork's last lantern. If other routes put the two on the same beats
  when they were drawn, they go by turns like any other fork.
- Either way, a pair leaves no gaps in two full routes. A pair that trades by the beat goes on doing
  so even if that leaves a branch dark, as it can when lanterns come only on every other beat.
- **Proved:** Forks and merges keep their turns through a new announcement. That a fork alternates,
  and that no giver is served twice while another waits, are proved between any two beats of one
  show. Joining those up across an announcement is only tested.

### Clicks, strokes and keys

Your design changes only by the choices that you make and the strokes that you draw.

- **Proved:** A brush stroke changes nothing but Your Picture, once that has been started. A stroke
  of any other tool changes nothing but the routes.
- A stroke is drawn on the design that it ends on. So if the gallery comes on show in the middle of
  a brush stroke, that stroke starts a new Your Picture.
- A stroke follows only the finger, pen or mouse that began it, or the keys if they did. A second
  press on the city, as by another finger, drops a pointer's stroke and moves the view.
- A double-click in a menu chooses once, and draws nothing. After a click that chooses from a menu
  or closes a dialog, a press in the same place within half a second does nothing. The same place is
  within 8 pixels for a mouse, or 32 for a finger or a pen. A press that's later or farther off is
  an ordinary one.
- A click outside an open menu only closes it. The next press is an ordinary one, however soon it
  comes, so with a tool that draws, it's a stroke.
- To use the keys, Tab to the city. The arrows move, and Home, End, Page Up and Page Down go
  diagonally. Space begins and ends a stroke, and Escape drops it.

### Saving and Undo

- Your design is kept in the browser, so it outlasts a reload and is the same in every tab. Each tab
  has its own place in the gallery.
- **Undo goes back at most 100 changes.** It forgets them all when you reload, or change the design
  in another tab.
- One tab doesn't erase another's work, but one change may be lost if two tabs save at nearly the
  same time. That was seen with 20 milliseconds between them, and not with 100. It may also happen
  if one saves while the other is waking and planning a show that it had missed.
- A saved design is checked each time that it's loaded, and is ignored if a way or a door in it is
  impossible.

### Your paintings

The Picture menu keeps two paintings, above the gallery's pictures, and lists each only if there is
one. **Your Picture** is the one that you last had on show, and the brush changes it while it's on
show. The other is **Your Earlier Picture.**

- Choosing Your Picture shows it again, with a new announcement, on the routes as they are now. If
  it's already on show, nothing changes. Choosing a gallery picture shows the gallery in turn from
  there.
- **Proved:** Going to the gallery or back to Your Picture changes neither painting, and nor does a
  storm. No choice of a picture changes the routes. That new routes leave the paintings alone is
  only tested.
- Blank canvas starts a new Your Picture, and so does a brush stroke that changes a window of a
  gallery picture.
- **Proved:** Starting a new painting makes the old one the earlier. If the old one is all midnight,
  it's dropped instead, and the earlier one stays. Which paintings count as all midnight is only
  tested.
- **Two is the limit, so starting a third drops the earlier one.** Only Undo brings that back, and
  only within [Undo's limit](#saving-and-undo).
- **Proved:** Choosing Your Earlier Picture swaps the two, and shows the one that you chose as Your
  Picture. It loses neither, unless one is all midnight.
- Each of these changes is one step for Undo and Redo, which put back both paintings, and whether
  the gallery was on show. Going from one gallery picture to another is no step.

### The loading sheet

The sheet plans the evening's first show for the picture on show, on your routes. So the same
picture and routes always give the same sheet, whatever is indoors. Its beats count from 1, and its
columns and floors count from 1 at the bottom left.

- **Proved:** With Fewer spares clear, the sheet lists just the lanterns that get in during that
  show, each once, at its door and on its beat. It has every street door, numbered from the left. A
  lantern is a spare just when it has flown by the sheet's beat. Any other has the window that it's
  in then, and that window's color.
- **Proved:** Each of a door's lines is the longest run of one paper, or of spares, on consecutive
  beats. The lines cover each of its lanterns exactly once.
- A beat on which a door must wait is in no line. **A doorkeeper counts as waiting on each unlisted
  beat after the door's first line.** That can hold a full loop still, or decide which way a fork
  goes. Nobody waits at a door that's still shut.
- **Proved:** If the listed papers go in, every reachable window holds its color on the sheet's
  beat, whatever the spares are. The doorkeepers must wait as above, and the offices must take the
  same turns as in the festival.
- The sheet doesn't tell the offices those turns: which way each fork starts, who goes first at a
  merge, or which forks trade by the beat.
- The summary gives the title, the beat, the numbers of doors, lanterns and spares, and the count of
  each paper in the formed picture. It says how many windows are out of reach, if any, and doesn't
  count their colors.
- **Go to door** takes a door's number. Pointing the Watch tool at a door gives its heading.
- The festival plays on behind the sheet, which changes and saves nothing. A stroke of the keys
  that's under way when you press L is left off the sheet, and is still under way when it closes.
- The sheet keeps its picture, and your place in it, while the gallery moves on. If the design
  changes, it becomes the sheet for the new design and the picture then on show.
- A sheet is only planned when it's opened, when the design changes under it, or when Fewer spares
  is ticked. The page stands still meanwhile, and shows no sign of working.

### Downloading and printing

- **Download** saves a file such as "The Owl, beat 137.csv", with a row for each lantern, by door
  and then by beat: `door,column,beat,paper,window_column,window_floor`. A spare has no window.
- **Print** gives the summary and every line, and none of the controls. Each door starts on a new
  page. With no doors, there's nothing to download or print.
- **Proved:** A door's lines are shared out in order among as few pages as will hold them, with none
  lost or repeated. That those pages are printed is only tested.
- Each page holds up to 108 lines, and has the title, the beat and the door's heading. It reminds
  the keeper to wait, if the door has a beat to wait on. If a door takes several pages, each says
  which it is, like "Page 1 of 2".
- The pages fit upright Letter and A4, with margins of half an inch.

### Fewer spares

A door's **early spares** are those that go in before its first lantern of the picture. If it has no
such lantern, all its spares are early. When you tick **Fewer spares,** the sheet leaves out the
ones that you can do without. Each door then stays shut until its first line, or for good if it has
none.

- You can do without spares if the rest of the sheet still **comes true.** That means that just the
  listed lanterns get in, on their beats, and each ends in its window or has flown. So some early
  spares may stay, since they take turns at a merge, set a fork's turn or fill a line that others
  wait in.
- **Proved:** Ticking the box only takes early spares off the sheet, and counts them. The sheet's
  beat, its doors' numbers and its count out of reach stay the same. Every lantern that's still
  listed keeps its door, beat, paper and window.
- **The shorter sheet is checked every time that it's made,** by playing it with the doors opening
  late, and one that failed would not be shown. It's proved that one that passes comes true, and
  gives every reachable window its color. That none fails is only tested.
- If you can do without all the early spares, they all go. Otherwise the search goes on until no
  door could open any later, alone or with all the doors whose routes meet its own, or until it
  reaches its limit. It doesn't try every combination of doors. That it always ends is proved, but
  how many spares it finds is only tested. On tangles and after a storm, a plain model finds no door
  that could open later.
- **The search is limited to 20,000 beats of trials,** since where routes merge or fork, it has to
  play the show to see whether a spare is needed. As few as three added forks can reach the limit.
  The spares that haven't been ruled out then stay, and the sheet is still right, but it doesn't say
  that its search was cut short.
- The search runs again each time that the sheet is planned. The opening design takes about 0.2
  seconds, and a storm up to 2 or 3. The slowest that's known takes about 11 in Chromium, and is
  Straight up with every window forked up and to the right.
- The counts are of the lanterns listed, and the summary adds how many spares are left out. The
  file's name and each printed door's caption read like "The Koi, beat 137, fewer spares". A door
  that opens late says on its printed page when to open it.
- The box is clear when the page loads, and then stays as you left it in that tab. It isn't saved,
  is no step for Undo, and doesn't change the festival.
- Ticking or clearing the box keeps the sheet's picture, and the door that you're reading. That's
  the one at the top, or the one that you went to if you haven't scrolled or closed the sheet since.

### Small screens

- Until you zoom in, the controls and the hints cover no window and no door, and every control is on
  the screen. That holds from 667 by 375 sideways, and from 320 by 568 upright. It's tried on
  fifteen sizes of screen.
- The city moves up to clear the controls, and shrinks only if it has to. On a short screen it's
  enlarged, at the cost of the sky and the river. Room is kept for every tool, so the city doesn't
  shift when you point at it or change tools.
- On a short or narrow screen, the hint for the keys takes the place of Paint's while it shows.

## The code

It's in site/src, where x.tests has the tests of x.stet. The screens' layouts are listed in
site/style.css.

| Where | What |
|-|-|
| rules/ | Most of what's proved. Read routes, turns, forks, passing, rehearsal, fairness, loading and show, in order |
| design/ | The two paintings, the gallery, the weaves, and what a stroke does to a design |
| festival.stet | The clock that plays one show after another |
| journey.stet | The journey of one lantern |
| sheet/ | The loading sheet. sheet.stet has its promise. spares.stet searches for spares to leave out, and staging.stet checks the answer |
| scene/ | The shaders, starting from scene.stet |
| viewpoint.stet | Fits the city to the screen, and zooms it |
| page/ | What a person uses. pointer and keyboard drive tools, stroke, cursor and zoom. paperwork is the sheet's dialog, with its bookmark and printout |
| testing/ | The helpers that the page's tests share |

The controls use Stet's look, icons, menus, dialog, combobox, tooltips, shortcuts, undo and
gestures. These other parts were left out.

- extra/data_table doesn't suit a door's lines, which are short sentences in one fixed order, with
  no columns to sort or filter, and all have to be printed.
- The `Taps` of extra/gestures misses a double-click that takes 0.4 seconds.
- extra/zoomable magnifies markup and takes drags for panning, where this canvas has to be redrawn
  sharply and needs drags for its tools.
- There are no toasts, since each message describes a lasting state.
