# Reviews

## 2027-01-08, of commit 4e871f2

I found two small bugs, and no panic, miscount or damaged dress. Spots are cells, as (column, row),
and counts are Dissolved, Attached and Fallen. "Slab" is the dress in the sponge's ticket.

### Bugs

**1. With Mirror on, Snip, Wax and Sponge can do different things on the two sides.** On a bare
hanger with Mirror on, draw from (60, 17) to (60, 100), which gives threads down columns 60 and 99.

- Click once with Snip, 2¾ cells to the right of the middle of (60, 80). That's pixel (653, 347) in
  a window of 1440 by 940. The left thread is cut and its end falls, but the right one stays whole.
- Or put Wax at the middle of (58, 60), where the arrow keys leave it, and press Space twice. Rows
  59 to 61 are waxed on the left, and rows 58 to 62 on the right.
- Or hang up a block of salt that fills columns 70 to 89 of rows 61 to 80, and dab Sponge at the
  middle of (74, 70). It takes 21 specks on the left, and 23 on the right.

Both sides should come out alike, since the dress was symmetric and the switch says "Mirror left and
right". They differ only at the rim of the ring.

**2. After the sponge has dissolved nearly all the salt, the page says that it all fell.** Hang up
Slab, with Mirror off. Sponge in one stroke through (75, 62), (95, 62), (95, 67), (75, 67), (75, 72),
(95, 72), (95, 77), (75, 77), (75, 80) and (86, 80). The counts are 9,949, 0 and 51, so 199 specks
dissolved and one fell.

The advice shouldn't say that more fell than did, or blame the threads, which held. It reads "All
the salt fell. Undo, and try more threads or a deeper dip." The same words show in the middle of a
stroke that drops nothing, if it wipes off the last speck and the stroke before it dropped some.

### For the owner to decide

README.md allows both of these, but they could cost someone their work.

1. **Should a short stroke of the sponge bring down the dress, and should that be saved?** Soak the
   ball gown at 100% for 10 seconds with Hurry on, and lift it. With Mirror on, as it is at first,
   sponge from (55, 59) to (66, 59). About 60 specks dissolve. At the release the bodice's threads
   snap, and the whole skirt falls, with over 3,000 specks. It did so in three soaks out of three,
   and nothing turned orange or warned of it first. Undo brings it back. But unlike a lift's
   collapse, this one is saved at once, so a reload leaves 360 of the gown's 1,764 cells of thread.
   The ticket says that the sponge doesn't cut thread. See also the question in README.md.
2. **Should a sponge that only removes salt change the saved drawing?** Soak the gown in the same
   way, so that the lift drops its crescent. A reload would bring the crescent back. Sponge from
   (54, 55) to (58, 62), which drops nothing, and the crescent is gone from the saved drawing.

### What I tried

I used the built page in Chromium, in real time. Apart from the above, it did as README.md says.

- **The sponge.** Fifteen random strokes on the three soaked patterns each dissolved as many specks
  as a separate model gave, and undoing them gave the same file, byte for byte. I also tried Undo,
  the winch and a dialog in mid-stroke, touch on two phone screens, and a second tab's drawing. If a
  tooltip is showing, it takes a second Escape to cancel a stroke.
- **Files and names.** I tried huge and fractional numbers, deep nesting, a repeated key, two dresses
  in one file, Windows line endings, and names with markup, control characters or long emoji. Every
  file that the page wrote was accepted again.
- **The dip.** Six hurried lifts during "It would all hold" dropped nothing, and a dip to 50% left
  no salt above the water.
- **The largest dresses.** With 20,000 cells of thread and 9,920 specks, the longest frame took 0.45
  seconds. Dense lattices and 14,000 loose dots were no worse.
- **The gaps that README.md names.** Killing the browser just after Keep lost the latest drawing,
  but not the kept dress. A dress stayed when one tab removed it up to 50 ms after another renamed it.
