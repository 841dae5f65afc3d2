# Reviews

## 2027-01-08, of commit 4e871f2

I found two small bugs, and no panic, miscount or damaged dress. Spots are cells, as (column, row),
and counts are Dissolved, Attached and Fallen. "Slab" is the dress in the sponge's ticket.

### Bugs

**1. With Mirror on, Snip, Wax and Sponge can do different things on the two sides.** On a bare
hanger with Mirror on, draw from (60, 17) to (60, 100), which gives threads down columns 60 and 99.

- Click once with Snip, 2¾ cells to the right of the middle of (60, 80). That's pixel (653, 347) in
  a window of 1440 by 940. The left thread is cut and its end falls, but the right one stays whole.
- Or put Wax at the middle of (58, 60), where the arrow keys leave it, and press Space twice. Rows
  59 to 61 are waxed on the left, and rows 58 to 62 on the right.
- Or hang up a block of salt that fills columns 70 to 89 of rows 61 to 80, and dab Sponge at the
  middle of (74, 70). It takes 21 specks on the left, and 23 on the right.

Both sides should come out alike, since the dress was symmetric and the switch says "Mirror left and
right". They differ only at the rim of the ring.

**2. After the sponge has dissolved nearly all the salt, the page says that it all fell.** Hang up
Slab, with Mirror off. Sponge in one stroke through (75, 62), (95, 62), (95, 67), (75, 67), (75, 72),
(95, 72), (95, 77), (75, 77), (75, 80) and (86, 80). The counts are 9,949, 0 and 51, so 199 specks
dissolved and one fell.

The advice shouldn't say that more fell than did, or blame the threads, which held. It reads "All
the salt fell. Undo, and try more threads or a deeper dip." The same words show in the middle of a
stroke that drops nothing, if it wipes off the last speck and the stroke before it dropped some.

### For the owner to decide

README.md allows both of these, but they could cost someone their work.

1. **Should a short stroke of the sponge bring down the dress, and should that be saved?** Soak the
   ball gown at 100% for 10 seconds with Hurry on, and lift it. With Mirror on, as it is at first,
   sponge from (55, 59) to (66, 59). About 60 specks dissolve. At the release the bodice's threads
   snap, and the whole skirt falls, with over 3,000 specks. It did so in three soaks out of three,
   and nothing turned orange or warned of it first. Undo brings it back. But unlike a lift's
   collapse, this one is saved at once, so a reload leaves 360 of the gown's 1,764 cells of thread.
   The ticket says that the sponge doesn't cut thread. See also the question in README.md.
2. **Should a sponge that only removes salt change the saved drawing?** Soak the gown in the same
   way, so that the lift drops its crescent. A reload would bring the crescent back. Sponge from
   (54, 55) to (58, 62), which drops nothing, and the crescent is gone from the saved drawing.

### What I tried

I used the built page in Chromium, in real time. Apart from the above, it did as README.md says.

- **The sponge.** Fifteen random strokes on the three soaked patterns each dissolved as many specks
  as a separate model gave, and undoing them gave the same file, byte for byte. I also tried Undo,
  the winch and a dialog in mid-stroke, touch on two phone screens, and a second tab's drawing. If a
  tooltip is showing, it takes a second Escape to cancel a stroke.
- **Files and names.** I tried huge and fractional numbers, deep nesting, a repeated key, two dresses
  in one file, Windows line endings, and names with markup, control characters or long emoji. Every
  file that the page wrote was accepted again.
- **The dip.** Six hurried lifts during "It would all hold" dropped nothing, and a dip to 50% left
  no salt above the water.
- **The largest dresses.** With 20,000 cells of thread and 9,920 specks, the longest frame took 0.45
  seconds. Dense lattices and 14,000 loose dots were no worse.
- **The gaps that README.md names.** Killing the browser just after Keep lost the latest drawing,
  but not the kept dress. A dress stayed when one tab removed it up to 50 ms after another renamed it.

## 2027-01-08, a second review, of commit e69ae97

I looked where the review above didn't, and found three bugs, but no panic, miscount or damage to a
kept dress. Pixels are in a window of 1440 by 940, and Mirror is on.

### Bugs

**1. A double click on "Keep it" or "Hang it up" also uses the tool on the dress.** My two clicks
were 130 ms apart, on the middle of the button.

- Soak the ball gown at 100% for 10 seconds with Hurry on, and lift it, so that its crescent falls.
  Press Keep, double-click "Keep it", and reload. The gown has 1,569 cells of thread, and its
  crescent is gone. After a single click it has all 1,764, since a lift isn't saved.
- Keep the dry gown twice, and pick Snip. Open the wardrobe, and double-click "Hang it up" on the
  second card. The gown hangs up with six cells cut out of its skirt, and is saved that way. Thread
  adds stray stitches instead, and Sponge took 23 specks off a soaked gown.

Keep should leave the dress alone, and a kept dress should hang up exactly as it was kept, since
nobody aimed a stroke at it. The page gives no warning, though Undo takes the stroke back until a
reload. The copy in the wardrobe is unharmed.

**2. After the browser's graphics restart, the dress vanishes, and then is painted in the wrong
place.** A driver's reset can do this to a user. To force it, start Chromium with `--enable-gpu
--use-angle=swiftshader --enable-unsafe-swiftshader --ignore-gpu-blocklist
--enable-gpu-rasterization`, soak and lift the gown, and send DevTools' `Browser.crashGpuProcess`.

The dress should come back, as the sky, lake and hanger do. Instead the hanger is bare, while the
advice reads "The dress is wearing 2,304 specks." After a stroke, the top left quarter of the dress
shows at twice its size, off the hanger and away from the pointer. A new pattern is painted the same
way, and a soak shows no crystals. The dress itself is whole, and Picture shows it rightly. Making
the window much shorter put it right. A reload is the obvious thing to try, and that loses the soak.

**3. A mirrored thread can be tied on one side and left loose on the other.** On a bare hanger, draw
from (60, 17) to (60, 100). Then draw from pixel (624, 405), which is 4½ cells to the left of that
thread, to pixel (560, 560). Both new threads should be tied, or neither. The right one is tied and
the left one is gray, so a quick dip and lift drops only the left. This is like bug 1 of the review
above, which names only Snip, Wax and Sponge. It happens far outside Thread's ring, so README.md's
"at the rim of the ring" doesn't cover it.

### For the owner to decide

1. **Should Hurry leave time to act on the yellow notice?** Lower the flapper to 70% with Hurry on,
   and lift it 0.3 seconds after "The threads are near their limit. Lift it out soon." appears. Four
   times out of four, nothing was orange yet, and all the salt fell, 855 to 936 specks. Undo goes
   back to before the dip, so the soak is lost. README.md allows the notice to be 0.4 seconds behind.
   The same lift dropped nothing without Hurry, or with any of the three patterns at 50%.
2. **Should a drape be cut by the bottom of the frame?** One from (10, 180) to (149, 180) sags below
   it, and leaves two stubs that aren't joined. The hint says that a thread hangs between the spots,
   and nothing says that this one doesn't.
3. **Should the page work at high zoom, and by keyboard in a narrow window?** At 360 by 235, which
   is this window at 400%, the scene is 41 pixels wide. At 390 by 844, Tab leaves Ball gown, Flapper,
   Keep and Wardrobe hidden behind the bottom bar while they have the focus.

### What I tried

I used the built page in Chromium, in real time. Apart from the above, it did as README.md says.

- **Mixed use.** Twelve rounds of random strokes with all five tools, each with a dip to a random
  depth, and some with a lift turned back. By a separate check of each saved file, the counts matched
  the page's, nothing was left loose, and no salt touched wax. Four times I compared the picture with
  one painted afresh, and they matched. A hurried soak of 90 seconds held 9,733 specks, and was kept.
- **Getting work back.** Forty steps of Undo and Redo, closing the tab straight after a stroke, and
  leaving in mid-soak and coming Back.
- **Storage.** Blocked, full, and cleared while the page was open. Each dress that was said to be
  kept had been stored, and each failure to keep one was reported.
- **Keys and dialogs.** Shortcuts from the slider, a switch and a button that's just been disabled,
  and inside dialogs, where they rightly do nothing. The caret's keys in Rename, arrows after Remove,
  and a double click on "Remove it", which removed one dress.
- **The wardrobe.** Names that aren't fit for files, such as `..` and `a/b\c:d`, came back whole,
  with each file added twice. Opening twelve cards 25 times didn't grow the heap.
