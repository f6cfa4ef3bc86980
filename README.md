# Hair After the Slide

Draw a few locks on a bald cartoon head, and the page fills in 600 strands. Then send their owner
down a plastic slide, and watch them stand up.

1. **Style the hair.** Drag from the top of the head to draw a lock. Locks that go opposite ways
   make a parting. Tap with Tie or Braid to gather hair, and with Snip to take out a tie or a lock.
   There are six ready-made styles too. Ctrl+Z undoes, and Escape drops a half-drawn lock.
2. **Go down the slide,** as often as you like. Each trip adds static.
3. **Touch the railing.** The hair settles, and you get a before-and-after portrait to save.

It's written in Stet, whose pages are experimental. It has only been tried in Chromium.

    stet run --watch    # serves the page
    stet test           # needs Node 22.15 or later, and Chromium
    stet prove

## Where the brief was open

- "Before and after" means the slide. Before is on the left, with the hair settled, and After is on
  the right, with it standing up.
- **A lock falls to a side once it has come down 30 from its peak, beside the head:** outside its
  outline, and 50 or more from the middle. The head's radius is 100. If it falls on both sides, the
  last one before it passes the chin counts. The limit is that a lock which droops less, or comes
  down nearer the middle, still counts as a spike, while a spike with big loops counts as an arch.
- A lock also sweeps left, right, out or forward, going by how it sets off. It goes left or right by
  its fall, or by its sweep if it has no fall. Neighbors are parted if one goes left and the other
  right, even toward each other, or if one sweeps out and the other forward. Two locks are neighbors
  if the patches of scalp nearest to them touch.
- When two locks fall to opposite sides, a root to the left of both their starts counts as nearer
  to the one that falls left, and likewise on the right. So they can start from the same spot.
- A tie holds hair from the root to its last band. The tail beyond that is loose, and fans out.

## Rules that are proved

These hold for every style and every charge, in each call that returns. The claims are in
[hair.stet](site/src/hair.stet) and [portrait.stet](site/src/portrait.stet).

| Proved | Only tested |
|-|-|
| **A strand never blends across a parting.** The guides chosen for a strand are all neighbors, with no parting between any two, and never include both one that goes left and one that goes right. So locks that are found to fall to opposite sides never blend. | Working out which way a lock sweeps and falls and which patches touch, making the strand's shape and color from the chosen guides, and keeping the face clear. |
| **Every strand has one root, and the count never changes.** With any lock drawn there are exactly 600 strands, one starting at each root, under any static or wind. | That the roots are all different, and on the scalp. |
| **Tied hair stays inside its tie.** Each tied strand passes through each of its bands, and nothing between its root and its last band moves. | Which strands a tie catches, and the shape of a braid. |
| **The style comes back.** With no static or wind, every strand lies exactly as it was styled. | That trips add up, that they lift the hair without stretching it, and that the railing drains them. |
| **A portrait reads in order.** Its first print says "Before" and "the slide", and has no static. Its second says "After", and has the static of all the trips. | The wording of the number of trips, that the first print is painted on the left, and the description for screen readers. |

Nothing about the painting, the controls or saving is proved. Page tests drive those in Chromium,
and read back the counts and some of the pixels. No test reads painted words or listens to the
sounds.

## Other rules

- The tools are locked while the hair has static, since it isn't lying where it was drawn.
- A head takes 24 locks and 8 ties. A lock may be drawn from either end, up to about three heads long.
- A tie needs 20 loose strands, and falls out if a change leaves it fewer.
- The browser keeps the style and the six newest different portraits, but not the static.
- Tabs share one style. A change in one shows in the others, even during a trip, and clears their Undo.
- If the device asks for reduced motion, a trip is over at once, and the hair doesn't quiver.
- Drawing and placing ties need a pointer. Everything else also works from the keyboard.

## The code

It's all in site/src.

| Files | What they do |
|-|-|
| style, stroke, tools, ideas | What someone has drawn, and the changes to it |
| scalp, guide, parting, strand, bundle, charge, hair | Growing strands from a style, and moving them |
| outing, park, figure, camera, scene, portrait | The trip, and what's in view |
| paint/ | Drawing on a canvas |
| salon, playground, gallery, sound, keys, stage, panel, app | The state and the views |

It uses Stet's look, icons, dialog, toasts, shortcuts and extra/undo. It leaves out tooltips, since
children often play by touch, so each tool's hint is shown on the stage.
