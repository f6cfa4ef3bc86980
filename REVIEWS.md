# Reviews

## 2027-01-08, at b42bbe2

Two bugs, and neither loses anything that Undo can't bring back. Places are in README.md's units.

### What I tried

- **The built page in Chromium:** mouse, two fingers, the keys, phone screens, reloads, two tabs,
  full storage, seven portraits and the saved picture. With 24 long locks and 6 braids, a cut or a
  flip took about half a second, and six such portraits took under 1 MB of storage.
- **About 18,000 random sessions** on the ready-made styles and on scribbles, with ties close round
  the face, cuts, new locks, Remove and dyeing. None panicked.
- **The spec's three rules,** on 1,000 more scribbled heads with braids and cuts, at a charge of
  1,000. They held, and so did the 12 strands for each lock. I found nothing wrong with Flip.

### Bugs

**1. A second cut can plait a shortened braid back to its full length.**

- Input: choose Braids. Cut halfway across the right plait, from (70, 100) to (116, 100). Its last
  band moves up from (141, 198) to (124, 85), and the hair below hangs unplaited. Then cut from
  (70, 40) to (116, 40).
- Right answer: the last band stays at (124, 85) or moves up, or the braid comes undone. README.md
  says that a cut across a plait moves the last band up, and that a tie's hair is trimmed or drops
  out. Scissors shouldn't plait hair.
- What it did: the band jumped back down to (141, 198), and the 124 strands left in the braid were
  plaited all the way again. It's the same after a reload. In 4,000 random pairs of cuts on a braid,
  30 moved its last band down, by as much as 167.

**2. After a long drag, Tie, Braid and Remove act somewhere other than at the pointer.**

- Input: choose Long and Remove. Press on the right lock at (120, 0), and drag through (120, 150),
  (-120, 150), (-120, 0), (-120, 150) and (120, 150). Let go at (120, 0) again. Remove has an
  eraser's picture, so a child may well rub with it.
- Right answer: the right lock goes, or nothing does. README.md says that each tool works where the
  pointer is, and after a shorter drag these tools do act where it's let go.
- What it did: it took out the left lock. With Tie or Braid, the same drag puts the band at
  (-120, 80). On Braids, rubbing from (-116, 36) to (116, 36) and back, twice, ends on a band and
  gets "There's no tie or dotted lock there."

### For the owner to decide

README.md allows each of these, but a child could take it for a fault.

1. **Removing a lock can undo much of a haircut.** Cut Bob from (-200, 0) to (200, 0), so that no tip
   is below y = 5. Remove both fringe locks, at (±28, -25). Now 298 strands hang below y = 30, and
   down to 126, so it's nearly a full bob again. The cut hadn't crossed them while they were a fringe.
2. **A short lock on cut hair grows long, and partly in the old color.** Cut Long along the same
   line, and draw a blue lock through (30, -95), (90, -75) and (120, -10). Then 89 strands, both blue
   and ginger, hang below y = 30, and down to 126.
3. **One stray strand lets a whole tail fall over the face.** Long with a lock from (40, -80) to
   (40, -3) has 1 strand over the face. Tap (25, -65) with Tie, and it has 116.
4. **A cut can put a braid over a clear face,** if its hair was over the face before an earlier cut.
   On Bob, braid (-25, -77). Draw (95, -19) to (153, 79), and then a lock through (-78, -30),
   (117, -90), (143, -10) and (82, 265). Cut from (-31, -30) to (129, 4), and the face is clear. Cut
   from (16, 146) to (72, -206), and 82 strands cover it, though none would if they were loose.
5. **A curly braid ends well past the cut.** On Curls, braid (129, -26), and cut from (30, 40) to
   (280, 40). The tuft reaches y = 93, where README.md says "a little past the line".
6. **Another tab can spoil a portrait.** Slide with Long, press Start over in a second tab, and touch
   the railing in the first. The album gets two bald prints, and drops its oldest portrait if it's full.
7. **A new lock on the left of Long is mostly hidden.** A blue one through (-30, -95), (-90, -75),
   (-125, -10) and (-135, 200) shows only at the edges of the ginger.

Dyeing can also lengthen cut hair, as README.md warns, but I only ever saw one strand at a time grow.

## 2027-01-08, a second look, at e569112

Three more bugs, each seen in the built page in Chromium. None loses a saved style or portrait. The
code hasn't changed since the review above, and I didn't try its two bugs again.

### What I tried

- **Hair as a child might draw it:** zigzags, loops, a ring, crossed locks, and locks drawn from the
  tip. I also counted the strands over the face on about 7,000 heads of side locks, fringes and spikes.
- **The browser:** Back to a cached page, a frozen tab, blocked storage, a graphics reset, phones on
  their sides, Ctrl+Z with Caps Lock and on a Russian keyboard, 60 trips, and a cut of 600 moves.
- **10,000 random sessions,** checking what each tool did to the rest of the hair. Unless a tie fell
  out, no cut moved a tie that it missed, or dropped a strand that it crossed 60 or more below its top
  band. No new tie 60 or more from a clear face covered it, and nothing panicked.

### Bugs

**1. A fringe and one long lock grow a cage of hair over the face.**

- Input: on a bald head, draw a lock through (-15, -96), (-66, -95), (-115, -20) and (-142, 232).
  Then draw a fringe from (9, -84) to (-1, -18). Or choose Braids, and tap (72, -85) with Remove.
- Right answer: a fringe with long hair down one side, and a clear face. Each lock leaves the face
  clear by itself, and neither comes within 45 of the eyes, nose, mouth or chin. README.md says, as a
  tested rule, that blended hair stays off the face.
- What it did: it drew a ring of hair round the eyes, nose and mouth, with straight bars across it.
  The ring is in both prints of the portrait too. 59 strands cover the face, or 28 on Braids. Of 2,000
  random heads with a fringe and one long lock, 1,030 had a strand over the face, and 239 had 20 or
  more. With a long lock on each side, none had more than one.

**2. After a graphics reset, the page is blank, and Save picture saves an empty picture.**

- Input: choose Long, slide, and touch the railing. With the portrait open, have the browser lose
  and restore its canvases, as it does when its GPU process restarts. I started Chromium with
  `--enable-gpu --use-angle=swiftshader --enable-unsafe-swiftshader --ignore-gpu-blocklist
  --enable-gpu-rasterization`, and sent it the DevTools command `Browser.crashGpuProcess`. Then press
  Save picture. I forced the reset, so I can't say how often a child would meet one.
- Right answer: the pictures come back, and the file has the portrait in it, or the page says that
  it couldn't be saved.
- What it did: it downloaded a blank PNG, with no warning. The stage had no child or playground until
  the style was next changed, and the album's picture was blank until a reload. Opening the portrait
  again did paint it.

**3. Tapping the end of the slide doesn't start a trip.**

- Input: choose Long, and tap the slide's rounded end, at (-212, 255), with Draw.
- Right answer: a trip, as at (-240, 255). README.md says that tapping the slide works like its button.
- What it did: it said "Hair grows from the top of the head. Start your line there." The last 25 or
  so of the slide don't answer, which is about a fifth of what an upright phone shows of it.

### For the owner to decide

1. **Remove on a plait or a tail can take out the lock, and not the tie.** Only the bands count as
   the tie. On Braids, tap the middle of the right plait, at (128, 115). That side's lock goes, the
   other braid gets 82 shorter, and bug 1 follows. On Pigtails, tap the right tail at (195, 20). Its
   band stays, and its hair goes back over the head.
2. **A tie can shrink hair that was never cut.** Cut Long from (-200, -10) to (-40, -10), and tap
   (-10, -70) with Tie. Then 142 uncut strands go from about 376 long to about 130. The same tap on
   Bob more than halves 52 strands.
3. **A lock that's drawn from its tip grows backward if the tip is near the scalp.** Drawn from
   (-118, 15) through (-112, -40) and (-70, -88) to (-5, -100), it's combed up from the ear. From
   (-118, 40), it hangs down. A fringe that's drawn up from (0, -32) to (0, -95) makes spikes.
4. **Advice piles up over the head on a short screen.** At 932 by 430, three taps on the sky leave
   three copies of the same advice. They cover the face, and take the taps there until they go.
