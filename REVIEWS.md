# Reviews

## 2027-01-09, at bbebfd6

Two small bugs were found. No sheet was wrong, no picture failed to form, and nothing panicked.
Places are (column, floor), counted from 1.

### Bugs

1. **Undo stops after 100 changes, and a dropped painting is then gone for good.**
   - Input: in one tab, with no reload, make painting A and then painting B, each on a Blank canvas.
     Choose Blank canvas again, which drops A, and dab 100 different windows with a brush of size 1.
     Press Undo until it's disabled.
   - Right answer: A comes back on the 101st Undo. README.md says that changes can be undone "until
     you reload or change the design in another tab", and it and the help say that Undo brings a
     dropped painting back. Neither gives a limit, and one painting can easily take 100 strokes.
   - What it did: Undo was disabled after 100 steps, with B as Your Earlier Picture and A nowhere.

2. **Fewer spares can scroll away from the door that you're reading, to keep one that you left.**
   - Input: on a screen 390 by 800, choose Straight up and Blank canvas, open the sheet, tick the
     box, and go to door 20. Close the sheet and open it again. Scroll until door 14 is at the top,
     and clear the box.
   - Right answer: door 14 stays in view, since README.md says that the box keeps "the door that
     you're reading". It does stay if you never went to door 20.
   - What it did: door 14 went wholly out of view, and door 20, at the bottom edge, kept its place.
     The same happens without closing the sheet.

### Known gaps, for the owner to decide

- **You may buy spares that you could do without, and the sheet doesn't say that its search was cut
  short.** Three added forks can reach the limit: one such design left out 4,063 spares, where a
  longer search left out 4,094. That cost spares in 2 of 24 designs with up to ten added forks, and
  in none of 36 with up to three storms. Not trying every combination of doors costs a few too. With
  just the first tower going straight up, fork (4, 1) to (5, 2) and (4, 4) to (3, 5). Doors 4 and 5
  could then each do without one more.
- **The page stands still while it searches, and shows no sign of working.** The slowest found took
  11 seconds in Chromium, where README.md knows of 7. That's Straight up, with every window forked
  up and to the right. With the box ticked, the search runs again whenever the sheet is opened.
- **The sheet only instructs the doorkeepers.** Its picture also depends on which way each fork
  sends its first lantern, who goes first at a merge, and which forks trade by the beat. Neither the
  printout nor the file tells the offices that.

### What was tried

- Fewer spares against the tests' plain model, on 1,500 tangles, 36 stormed designs and 24 with
  added forks. On 300 weaves, every window was reached and every early spare went.
- The built page in Chromium, timed on 32 hard designs, with up to 1,794 forks and 600 beats.
- Ticking and clearing again and again, the two files against each other and their summaries, the
  page counts of both PDFs, and four sizes of screen.
- Shortcuts and Undo while the sheet is open, L in the middle of a drag, and saved designs that were
  cut short or of the wrong shape.
- A storm, new chains, forks and a brush stroke in the middle of a show, and then the pixels of 258
  windows on the beat. The only two that differed from the painting were out of reach.

Other browsers, a real GPU, the chimes and two tabs at once weren't tried.

## 2027-01-09, at 0f5a1cd

This looked where the review above didn't: at the tools, touch, two tabs, the printed pages and
evenings of many shows. Four small bugs were found, each in the built page in Chromium. No picture
failed to form, and nothing panicked. The code hasn't changed, so the findings above still stand.

### Bugs

1. **With the brush in hand, a double-click on a gallery picture drops the earlier painting.**
   - Input: on a screen 1280 by 800, make painting A and then painting B, each on a Blank canvas.
     Open the Picture menu, double-click The Koi, and reload.
   - Right answer: The Koi is on show, and A and B are both kept. README.md says that choosing a
     gallery picture "leaves both paintings alone", and the person never pointed at the city.
   - What it did: the second click dabbed the windows that the menu had covered. That started a third
     painting, so B became the earlier one and A was dropped, with no message. After the reload, A
     was gone for good.

2. **A long door runs onto a printed page that doesn't say whose it is.**
   - Input: with The Koi on show, choose Remove them all. Route from the street up to (1, 2), to and
     fro across the whole of floors 2 to 6, and up column 72 to the sky. Route from the street up to
     (2, 2). Open the sheet, and print it on Letter paper.
   - Right answer: each page says which door it's for, and a door's first page says that there's
     more. A doorkeeper gets only their own page, and is told to put nothing in on unlisted beats.
   - What it did: door 1's page stopped at beat 217 with no sign of more, and told its keeper to wait
     on every unlisted beat up to 383. Its other 83 lines were on a page with no door, title or page
     number, and door 2's were the same. Ready-made chains can overflow too: with The Butterfly, 1 of
     12 new weaves took an extra page, for a door of 112 lines.

3. **A jog of the mouse drags a finger's stroke across the city.**
   - Input: with both a touch screen and a mouse, choose Straight up and Cut, and leave the mouse over
     (60, 10). Put a finger on (10, 5), move the mouse by one pixel with no button down, and lift the
     finger.
   - Right answer: just (10, 5) is cut, since the mouse was never pressed. A stroke of the keys does
     ignore such a jog.
   - What it did: it cut 56 windows, leaving 1,419 out of reach, and saved that. In the same way, a
     brush stroke over 3 windows painted 57.

4. **On a phone that's held sideways, the controls cover the street doors.**
   - Input: open the page on a touch screen 844 by 390, and choose Route or Paint.
   - Right answer: the whole city can be seen and touched, as it can at 390 by 800. The hint says to
     "start in the street" to make a door.
   - What it did: the toolbar covered all 72 doorways and the ground floor, and with Paint the
     controls covered 403 windows. The hint hid more of the picture, even on its beat. Zooming in and
     panning gets round it. At 915 by 412 the doorways are covered too, and at 320 by 568 the white
     paper and the hint run off the side.

### Known gaps, for the owner to decide

- **A few merges in a row get unbroken windows outlined for repair, though not in the first show.**
  Choose Remove them all. Route from the street up to (30, 20), across to (37, 20) and up to the sky,
  and from the street up to floor 20 in each of columns 31 to 37. Reload. The first show reaches all
  173 of those windows, but the second takes 600 beats and outlines 44 of them. README.md allows
  that, but the help only says to look for a red cross, and there's nothing to mend.

### What was tried

- 60 evenings of 60 random strokes, storms, swaps, pauses, steps and hurries each. No lantern was
  lost, copied or recolored, all 279 pictures formed, and a new weave then reached every window.
- 300 designs whose pairs were drawn one fork at a time in a running show. None left a gap.
- Two tabs painting at once, a frozen tab, and one that was brought back by Back. They ended with the
  same design. Strokes that ended 20 ms apart sometimes lost one, as README.md warns, and none was
  lost at 100 ms.
- Full and blocked storage, a crash of the GPU's process, and screens from 1 by 1 to 5120 by 1440.
- Shortcuts from a menu, the slider, the help and a control that has gone, and a stroke that ends on
  the toolbar or under the help.
- The notes that the chimes play, the page counts of all eight pictures' printouts, and memory over
  3,000 beats, which stayed level.

Touch was emulated. Other browsers and a real GPU weren't tried, and nobody listened to the chimes.
README.md's slowest design to plan wasn't reproduced: routes forked backward took under a second.
