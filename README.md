# Lanterns Passed Between Windows

A festival night in a city of 1,794 windows, written in Stet and drawn by WebGPU. Lanterns float
over the river to the street doors, every office passes its lantern on at each beat, and the top
floors let them fly. It looks like confetti. But each window has been traced back in time to a door
and a beat, so on the announced beat the whole skyline is one picture. Then it dissolves, and the
next of eight is on its way.

- **Watch.** Point at a window to see its lantern's journey. Pause, step, hurry, zoom in, or turn on
  the chimes.
- **Paint** a picture of your own, and the doors are loaded to make it. Your last two are kept.
- **Route, fork and cut** the chains, and open doors. Windows that can't be reached are outlined in
  pink. For a puzzle, let a storm break some chains, and mend them.
- **Stage it** from a loading sheet, which says what to buy and what goes in at each door, and when.
- **By keyboard,** Tab to the city. The arrows move, Home, End, Page Up and Page Down go diagonally,
  Space begins and ends a stroke, and Escape drops it.

Your design is kept in the browser, and is the same in every tab. The last 100 changes can be
undone, until you reload or change the design in another tab. Press `?` for the keys.

    stet run      # serves it, for a browser that has WebGPU
    stet prove    # proves the rules
    stet test     # runs the tests, which need Chromium

## Clicks and strokes

Your design changes only by the choices that you make and the strokes that you draw.

- **A double-click in a menu chooses once, and draws nothing.** After a click that chooses from a
  menu or closes a dialog, a press in the same place within half a second does nothing. The same
  place is within 8 pixels for a mouse, or 32 for a finger or a pen.
- A click outside an open menu only closes it. The next press is a stroke, however soon it comes.
- **A stroke follows only the finger, pen or mouse that began it,** or the keys if they did. A second
  press on the city, as by another finger, drops a pointer's stroke and moves the view.

## Small screens

- **Until you zoom in, the controls and the hints cover no window and no door,** and every control is
  on the screen. That holds from 667 by 375 sideways, and from 320 by 568 upright.
- The city moves up to clear them, and shrinks only if it has to. On a short screen it's enlarged,
  at the cost of the sky and the river. Room is kept for every tool, so it doesn't shift when you
  point at it or change tools.
- On a short or narrow screen, the hint for the keys takes the place of Paint's while it shows.

## Your paintings

The Picture menu keeps two paintings, above the gallery's pictures. Each is listed only if there is
one.

- **Your Picture** is the painting that you last had on show. Choosing it shows it again, with a new
  announcement, on the routes as they are now. If it's already on show, nothing changes. The brush
  changes it while it's on show.
- Choosing a gallery picture shows the gallery in turn from there, and leaves both paintings alone.
- Blank canvas starts a new Your Picture, and so does a brush stroke that changes a window of a
  gallery picture. The old one becomes **Your Earlier Picture.** Choosing that swaps the two, and
  shows the one that you chose, titled "Your Picture".
- A stroke is drawn on the design that it ends on. So if the gallery comes on show in the middle of
  a brush stroke, that stroke starts a new Your Picture.
- A painting whose windows are all midnight never becomes the earlier one. It's dropped instead.
- **Two is the limit, so starting a third drops the earlier one, and only Undo brings that back,**
  for as long as the change is among the last 100.
- Each of these changes is one step for Undo and Redo, which put back both paintings, and whether
  the gallery was on show. Going from one gallery picture to another is no step.
- Both paintings, and whether the gallery is on show, outlast a reload and are the same in every
  tab. Each tab has its own place in the gallery.

## The loading sheet

**Loading sheet,** or the key L, plans one performance of the picture on show, on your routes, from
an empty city, with beats counted from 1. That's the evening's first show, so the same picture and
routes always give the same sheet, whatever is indoors. Its columns and floors count from 1 at the
bottom left. A lantern that has flown when the picture forms is a **spare,** and may be of any
paper.

- **The summary** gives the title, the beat, the numbers of doors, lanterns and spares, and the count
  of each paper in the formed picture. It says how many windows this performance leaves out of
  reach, if any, and doesn't count their colors.
- **The doors** are numbered from the left, and pointing the Watch tool at one gives its heading.
  Each of a door's lines is the longest run of one paper, or of spares, on consecutive beats. A beat
  on which the door must wait is in no line. **Go to door** takes a door's number.
- **A doorkeeper counts as waiting on each unlisted beat after the door's first line.** That can hold
  a full loop still, or decide which way a fork goes. Nobody waits at a door that's still shut. A
  door's printed page tells its keeper to wait, if the door has such a beat.
- **Download** saves a file such as "The Owl, beat 137.csv", with a row for each lantern, by door and
  then by beat: `door,column,beat,paper,window_column,window_floor`. A spare has no window.
- **Print** gives the summary, and then starts each door on a new page. With no doors, there's nothing
  to download or print.
- **Each of a door's lines is printed exactly once, on a page that names the door.** A page holds 108
  lines, and has the title, the beat, the door's heading and its reminders. If a door takes several,
  each says which it is, like "Page 1 of 2". They fit upright Letter and A4.
- The festival plays on behind the sheet, which changes and saves nothing. A stroke of the keys
  that's under way when you press L is left off the sheet, and is still under way when it closes.
- The sheet keeps its picture, and your place in it, while the gallery moves on. If the design
  changes, it becomes the sheet for the new design and the picture then on show.
- A sheet is only planned when it's opened, when the design changes under it, or when Fewer spares is
  ticked. The page stands still meanwhile, as it does for any show.

### Fewer spares

A door's **early spares** are those that go in before its first lantern of the picture. With **Fewer
spares** ticked, the sheet leaves out the ones that you can do without, and each door stays shut
until its first line.

- **Ticking the box only takes early spares off the sheet.** Its beat, its doors' numbers and its
  count out of reach stay the same, and every lantern that's still listed keeps its door, beat, paper
  and window. With the box clear, the sheet lists every lantern of the evening's first show.
- **You can do without spares if the rest of the sheet still comes true:** just the listed lanterns
  get in, on their beats, and each ends in its window or has flown. So some early spares may stay,
  since they take turns at a merge, set a fork's turn or fill a line that others wait in.
- If you can do without all the early spares, they all go. Otherwise it looks until no door could
  open any later, alone or with all the doors whose routes meet its own, or until it reaches its
  limit. It doesn't try every combination of doors.
- **The search is limited to 20,000 beats of trials.** Where routes merge or fork, it has to play the
  show to see whether a spare is needed, and the page stands still meanwhile. The opening design
  takes about 0.2 seconds, and a storm up to 2 or 3. The slowest that's known takes about 11 in
  Chromium, and is Straight up with every window forked up and to the right. As few as three added
  forks can reach the limit. The spares that haven't been ruled out then stay, and the sheet is still
  right, but it doesn't say that its search was cut short. Nothing shows that the page is working,
  and while the box is ticked, the search runs again whenever the sheet is opened.
- If a door has no lantern of the picture, all its spares are early. If they all go, it stays shut.
- The counts are of the lanterns listed, and the summary adds how many spares are left out. The
  file's name and each printed door's caption read like "The Koi, beat 137, fewer spares". A
  door that opens late says on its printed page when to open it.
- The box is clear when the page loads, and then stays as you left it in that tab. It isn't saved,
  is no step for Undo, and doesn't change the festival. Ticking or clearing it keeps the sheet's
  picture, and the door that you're reading. That's the one at the top, or the one that you went to
  if you haven't scrolled or closed the sheet since.

## How lanterns move

- While both its branches have room, a fork sends its lanterns down them by turns, however far apart
  they arrive. It keeps its turn through a new announcement. Either branch of a new or redrawn fork
  may go first.
- A branch has room on a beat if its first window is empty or passes its lantern on. So at a busy
  merge, a fork waits to be served.
- If the branch whose turn it is has no room, the fork feeds the other, and the turn stays where it
  is. If going the other way is what would make the room, as at a full loop, it may first wait a
  beat. A fork stays stuck if each branch is a full loop that stops whenever it's offered a lantern,
  even one that leads back through the stuck fork itself. No fork goes out of turn to free another.
- **The exception is a pair:** two forks that lead to the same two windows, or to the same window
  and the sky, as in the ready-made chains. They trade by the beat, each offering one way on even
  beats and the other on odd ones, and so leave no gaps in two full routes. At a jam, each feeds its
  other branch like any fork. If other routes put the two on the same beats when they were drawn,
  they go by turns, and still leave no gaps. A pair that trades by the beat goes on doing so even
  if that leaves a branch dark, as it can when lanterns come only on every other beat.
- When a merge has room, it serves whichever of the givers that offer a lantern it has gone longest
  without, whether that's a plain route, a fork or a street door. So full routes and doors share
  equally, and one that offers less often keeps its place in line.
- A lantern waits if it's someone else's turn or its route stops, and so does the line behind it.
- A window is reachable if, on the announced beat, it holds a lantern that came in after the
  announcement. That beat is 16 after new lanterns last gained ground, and at most 600 away. It
  waits no longer, so a very slow route may be outlined though it isn't broken. A few merges in a
  row are enough for that, even if the evening's first show reached every window.
- A fork has two branches, so forking it again replaces one. Routing through it leaves one way.
- A change of design makes a new announcement. Lanterns that are indoors carry on as they are, and
  the lines on the river are replaced. A reload starts the evening again. The page stands still
  while a show is planned, so a huge design may stall it. The slowest that's known, a route of 936
  windows that are each forked backward, takes about 8 seconds in native code, though a review that
  tried such routes saw under a second.

## What's proved

These hold for any picture and any routes, even if they're redrawn in the middle of a show.

- **On the announced beat, every window marked reachable holds exactly its intended color.** That's
  its color in the picture that's on show, whichever was chosen and whenever. A window is marked
  reachable just when a lantern that came in after the announcement is there on that beat. In the
  evening's first show, only the windows that will be empty are left out, and a window with a street
  door never is.
- **The announced beat** is the first that's 16 after new lanterns last gained ground, or else the
  600th. They gain ground when they're in more windows than on any beat since the announcement.
- **The festival plays the design that it's given:** its routes, and the painting that's on show or
  else the gallery's picture. A change waits only for the current beat to end, and leaves the
  lanterns indoors as they are. However long a frame takes, the clock doesn't skip the announced
  beat, and pausing, stepping or hurrying toward it doesn't move it.
- **Going to the gallery or back to Your Picture changes neither painting,** and nor does a storm.
  Swapping the two shows the earlier one, and loses neither unless it's all midnight. Starting a new
  painting makes the old one the earlier, unless it's all midnight, in which case the earlier stays.
  None of the choices of a picture changes the routes.
- A brush stroke changes nothing but Your Picture, once that has been started. A stroke of any other
  tool changes nothing but the routes.
- **A window never holds two lanterns.** No two are sent to the same window, and none is copied.
- **Lanterns enter only by street doors, and leave only by roof doors.** In between, each one waits
  or goes to a neighboring window that its route leads to.
- **No lantern changes color** between those doors.
- No lantern waits, indoors or at a door, while the window that it's offered to is left empty. A
  full loop turns on each beat on which nobody outside offers it a lantern.
- **A fork never sends two lanterns in a row the same way,** unless its other branch has been
  without room since the first, or the fork is one of a pair that trades by the beat.
- A pair trades by the beat just when its two forks were drawn on opposite beats. Each then offers
  its lantern to that beat's branch, unless the branch has been without room since the fork's last
  lantern. A pair that was drawn on the same beats goes by turns, like any other fork.
- If the branch whose turn it is has no room and the other has, a fork offers its lantern to the
  other. It may hold off for one beat, the first since its last lantern on which that branch has no
  room. That the lantern then gets away is only tested.
- **A merge that has room serves the giver that it has gone longest without,** of those that offer a
  lantern. So it never serves one giver twice while another waits. A way that's redrawn keeps the
  old way's place in line.
- Forks and merges keep their turns through a new announcement.
- **A traced journey is the one that its lantern really takes,** beat by beat and in its color.
  Every reachable window has one. The door number and beat that the Watch tool gives for it are only
  tested.
- **With its box clear, the loading sheet lists just the lanterns that get in** during the evening's
  first show, each once, at its door and on its beat. It has every street door, numbered from the
  left. A lantern is a spare just when it has flown by the sheet's beat, and any other has the window
  that it's in then, and that window's color.
- **If the listed papers go in, every reachable window holds its color on the sheet's beat,**
  whatever the spares are. The doorkeepers must wait on their unlisted beats, and the offices must
  take the same turns as in the festival. The sheet doesn't list those turns.
- **Fewer spares only takes early spares off the sheet,** and counts them. The beat, the doors, the
  count out of reach and every other lantern stay as they were. Its search always ends, but may keep
  spares that you could do without.
- **A sheet with fewer spares is checked every time that it's made,** by playing it with each door
  shut until its first line. If it passes, just the listed lanterns get in, every spare flies, and
  every reachable window gets its color. A sheet that failed would not be shown. That none fails is
  only tested.
- A door's lines cover each of its lanterns exactly once, and no two in a row could be joined.
  They're shared out in order among as few pages as will hold them, with none lost or repeated. That
  those pages are printed, fit the paper and name their door is only tested.
- **The forks always settle.** Planning a show, listing its lanterns for the sheet, running the clock
  and tracing a journey always end, and never panic.

### Where the proofs stop

- That a fork alternates, and that no giver is served twice while another waits, are proved between
  any two beats of one show. Joining those up across an announcement is only tested.
- Nothing bounds how long planning takes, though test/planning-work.sh limits the work of the
  slowest beats that are known. Running out of memory or stack isn't covered, nor is a festival of
  2^56 beats. A trace goes at most 600 calls deep, which a test tries.
- The tools, the views, the search for fewer spares and most of the drawing aren't proved free of
  panics.
- The towers' heights, and each window's column and floor, are taken from skyline.stet, and are
  only tested.
- A saved design is checked at run time, as it's loaded, and is ignored if a way or a door in it is
  impossible.

## What's only tested

- Full routes and doors share a merge equally.
- A fork doesn't keep a lantern through ten beats on which a branch has room, unless each branch is
  a full loop that stops when it's offered one. Such a loop may lead back through the fork itself.
  That's tried on 65,536 tangles by slow/every-tangle.sh, with and without added pairs.
- Where routes have no loops, an unpaired fork leaves its turn only on the very beat of a jam.
- Pairs leave no gaps.
- The ready-made chains reach every window by the announced beat. That's tried on a few weaves.
- The tools, by pointer and by keyboard, and that the page hands the festival the design that you
  drew. That covers double-clicks, and which pointer a stroke follows, with a mouse and with emulated
  fingers.
- That the controls leave the city clear, which is tried on fifteen sizes of screen.
- That the menus and the brush ask for the right change to the paintings, that new chains leave them
  alone, and which paintings count as all midnight.
- The loading sheet's totals, its count of windows out of reach, its words and its file, and that
  the page gives it the right picture and routes, and saves nothing. Doorkeepers who have only their
  lines are played through on tangled routes, and on a sheet of 18,000 lines.
- How many early spares Fewer spares leaves out. On tangled routes and after a storm, a plain model
  finds that no door could open later. The box, and keeping your place, are only tested too.
- That the printout has the summary and every line, and none of the controls, and which doors' pages
  say to wait or to stay shut. Pages are measured against Letter and A4, with margins of half an inch.
- The clock's pace, undo and saving, and that one tab doesn't erase another's work. If two tabs save
  at nearly the same time, or one saves while the other is waking and planning a show that it had
  missed, one change may be lost. That was seen with 20 milliseconds between them, and not with 100.
- What's drawn. Tests read pixels from the lanterns indoors, afloat and aloft, and from the rooms,
  street doors, reflection, outlines, route marks and traced journey. They read the page's words too.

The walls, the crowd and the clouds have only been looked at. The chimes' notes are tested, but
nobody has listened to them. The Print button, and the printout's page breaks and colors, were
checked by hand in Chromium, with PDFs of up to 183 pages. Other browsers, a real GPU and a real
touch screen haven't been tried.

## The code

It's in site/src.

| Where | What |
|-|-|
| rules/ | Most of what's proved. Read routes, turns, forks, passing, rehearsal, fairness, loading and show, in order |
| design/ | The two paintings, the gallery, the weaver of chains, and what a stroke does |
| festival.stet | The clock that plays one show after another, with its claims |
| journey.stet | The journey of one lantern, with its claims |
| sheet.stet | The loading sheet and its file, with their claims |
| spares.stet | The search for early spares to leave out |
| staging.stet | Plays a sheet with doors that open late, with the claims that it forms the picture |
| scene/ | The shaders, starting from scene.stet |
| viewpoint.stet | Fits the city to the screen, and zooms it |
| page/ | The tools, the keys, the controls and the words. paperwork.stet shows the loading sheet |

The controls use Stet's look, icons, menus, dialog, combobox, tooltips, shortcuts, undo and gestures.
extra/data_table was left out, since a door's lines are short sentences in one fixed order, with no
columns to sort or filter, and all of them have to be printed.
The `Taps` of extra/gestures was left out, since it misses a double-click that takes 0.4 seconds.
extra/zoomable was left out, since it magnifies markup and takes drags for panning, where this
canvas has to be redrawn sharply and needs drags for its tools. There are no toasts, since each
message describes a lasting state.
