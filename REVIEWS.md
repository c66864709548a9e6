# Reviews

## 2027-01-09, at bbebfd6

Two small bugs were found. No sheet was wrong, no picture failed to form, and nothing panicked.
Places are (column, floor), counted from 1.

### Bugs

1. **Undo stops after 100 changes, and a dropped painting is then gone for good.**
   - Input: in one tab, with no reload, make painting A and then painting B, each on a Blank canvas.
     Choose Blank canvas again, which drops A, and dab 100 different windows with a brush of size 1.
     Press Undo until it's disabled.
   - Right answer: A comes back on the 101st Undo. README.md says that changes can be undone "until
     you reload or change the design in another tab", and it and the help say that Undo brings a
     dropped painting back. Neither gives a limit, and one painting can easily take 100 strokes.
   - What it did: Undo was disabled after 100 steps, with B as Your Earlier Picture and A nowhere.

2. **Fewer spares can scroll away from the door that you're reading, to keep one that you left.**
   - Input: on a screen 390 by 800, choose Straight up and Blank canvas, open the sheet, tick the
     box, and go to door 20. Close the sheet and open it again. Scroll until door 14 is at the top,
     and clear the box.
   - Right answer: door 14 stays in view, since README.md says that the box keeps "the door that
     you're reading". It does stay if you never went to door 20.
   - What it did: door 14 went wholly out of view, and door 20, at the bottom edge, kept its place.
     The same happens without closing the sheet.

### Known gaps, for the owner to decide

- **You may buy spares that you could do without, and the sheet doesn't say that its search was cut
  short.** Three added forks can reach the limit: one such design left out 4,063 spares, where a
  longer search left out 4,094. That cost spares in 2 of 24 designs with up to ten added forks, and
  in none of 36 with up to three storms. Not trying every combination of doors costs a few too. With
  just the first tower going straight up, fork (4, 1) to (5, 2) and (4, 4) to (3, 5). Doors 4 and 5
  could then each do without one more.
- **The page stands still while it searches, and shows no sign of working.** The slowest found took
  11 seconds in Chromium, where README.md knows of 7. That's Straight up, with every window forked
  up and to the right. With the box ticked, the search runs again whenever the sheet is opened.
- **The sheet only instructs the doorkeepers.** Its picture also depends on which way each fork
  sends its first lantern, who goes first at a merge, and which forks trade by the beat. Neither the
  printout nor the file tells the offices that.

### What was tried

- Fewer spares against the tests' plain model, on 1,500 tangles, 36 stormed designs and 24 with
  added forks. On 300 weaves, every window was reached and every early spare went.
- The built page in Chromium, timed on 32 hard designs, with up to 1,794 forks and 600 beats.
- Ticking and clearing again and again, the two files against each other and their summaries, the
  page counts of both PDFs, and four sizes of screen.
- Shortcuts and Undo while the sheet is open, L in the middle of a drag, and saved designs that were
  cut short or of the wrong shape.
- A storm, new chains, forks and a brush stroke in the middle of a show, and then the pixels of 258
  windows on the beat. The only two that differed from the painting were out of reach.

Other browsers, a real GPU, the chimes and two tabs at once weren't tried.
