# Hair After the Slide

This is a web page for children. You draw a few locks on a bald cartoon head, and the page fills in
600 strands. Then you send their owner down a plastic slide, and watch the static stand them up.

## Starting it

The page is written in Stet, whose pages are experimental, and it has only been tried in Chromium.
You need Stet, and Node 22.15 or later. Run this here, and open the address that it prints.

    stet run --watch

## From a bald head to a portrait

1. Choose the pink hair color, and drag along the left arrow, from the top of the head to its tip.
   The whole head grows pink hair.
2. Choose blue, and drag down the right side in the same way. The two locks go opposite ways, so
   the stage now says "2 locks", "600 strands" and "parted".
3. Choose **Tie**, and tap the pink hair just below the ear. The stage adds "300 tied".
4. Press **Go down the slide**. When the child is back, press it again. The blue hair stands up,
   and the pink hair stays in its tie.
5. Press **Touch the railing**. The hair settles, and a before-and-after portrait opens.
6. Press **Save picture** to download it as hair-after-the-slide.png.

You can also start from one of six ready-made styles. **Braid** works like Tie, **Cut** shortens the
hair that you drag across, **Remove** takes out a tie or a lock, and **Flip** turns the style left
to right. Ctrl+Z undoes a change, and Escape drops a half-drawn line. Draw, Cut, Tie, Braid and
Remove need a pointer, and everything else also works from the keyboard.

## What's proved, and what's only tested

    stet prove
    stet test --scripts   # needs Chromium, and Python 3.10 or later

The three rules of the brief, [SPEC.md](SPEC.md), are proved for every style and any amount of
static. They're the first claims in [hair.stet](site/src/hair.stet).

1. **A strand never blends across a parting.** The locks that it blends are all neighbors, and no
   two of them go opposite ways. Where the parting's line is drawn is only tested.
2. **Every strand has one root, and the count never changes.** With any lock drawn there are exactly
   600 strands, one at each root. The build checks that the roots all differ, and are on the scalp.
3. **Tied hair stays inside its tie.** Each tied strand's own curve passes through each of its
   bands, and static and wind move nothing above the last one. That it has no kink is only tested.

These parts of [the rules below](#the-rules) are proved too.

| Proved | Only tested |
|-|-|
| Each lock's sweep and fall keep to their limits, each root is in the patch of its nearest lock, and neighbors are parted just if they go opposite ways. | Smoothing a lock, how near it counts as being to a root, and which roots are side by side. |
| A strand has the color of a lock that it blends. A loose one takes no shape or color from any other, though others can change which it blends, how much, and whether it's lent. | That it does follow the locks that it blends. |
| Every lock has 12 strands of its own. Roots are only lent to reach 12, and lending changes no other loose strand. | That the lent roots are the nearest that can be spared, and can be seen. |
| Before it's cut or tied, a strand only covers the face if the shape that its main lock alone gives it does too, and no further from the root. This is checked on every call. | That clear locks are clear together, what counts as covering the face, and that the hair looks combed. |
| The shape that's chosen for a tail leaves the face clear at rest, with the two exceptions under [The face](#the-face), and a clear tail isn't brushed. This is checked on every call, and the page panics if no way of brushing is clear. | That some way is clear, and that the finished tail is the one that was checked. The hair on its way to a tie, and a brushed tail's side, shape and length. |
| A tie has at least 20 strands. It takes each loose, uncut strand that its rule gives, and no uncut one that's beyond 52. It's never left empty with 20 of those to take. It only holds a cut strand that reaches 14 past its last band. | Which cut strands it takes, that earlier ties choose first, and that an empty tie is dropped. |
| A tail is never an average of hair that goes opposite ways. | Which lock leads, that the tail follows the average, and a braid's shape. |
| At rest, no strand is longer than the length that its main lock has saved for it, and what's left of a loose one lies where it did. A cut never raises or forgets a saved length, or changes a lock's shape or color. | The rest of "cut hair stays cut": that a cut saves each length and ends at the line, that other tools keep the haircut, and that a new lock starts uncut. That a trim moves nothing, dotted locks, and the falling ends. |
| The step that places a braid's last band after a cut puts it no lower than its saved limit, or than when it was tied. | The rest of "a cut never lengthens a plait": that each cut saves the limit, that the braid keeps its course, and just where the band goes. |
| A flipped style has exactly the same hair, and two flips give back the same style. A new lock or tie goes on the side where it was put. The tools and dyeing keep the flip, unless the head is left bald. | That just the hair is mirrored, the wind, where Cut and Remove act, the button, and that saving a flip changes no hair. |
| A trip or the railing leaves the style as it was, and this tab can't save one while the child is moving or has static. With no static or wind, every strand lies as it was styled. | That saving a portrait or the sound setting leaves the style alone. |
| Each trip adds exactly one, and the railing leaves none, at any frame rate. | That a trip ends, and that static lifts the hair without stretching it. |
| A portrait's left print is given "Before", "the slide" and no static. The right is given "After" and the static of its trips. Both are given its own style. | That a portrait gets the right style, trips and picture. The wording of its trips, and its description for screen readers. |
| Save picture only downloads once its check for a blank picture has passed. | That the check is of the saved file, and finds a blank one. That pictures come back after a graphics reset. |
| The album keeps the six newest portraits, newest first. A new one is there only once. | Saving and showing them. |

The proofs are about the hair that the page works out, before it's mirrored for a flip. Painting it
is only tested, and so are reading the pointer and measuring lengths and angles. Nothing proves that
the page can't panic. The claims about buttons, saving and portraits rest on Stet's experimental
model of a page. The limits on locks, ties and portraits are checked when a save is read.

Page tests drive the controls in Chromium, and read back the counts, the saves and some pixels. They
tell a portrait's words apart by their shapes, but don't read its digits or listen to the sounds.
visit.tests uses the tools at random beside a plain model of the haircut, and flip.tests does so
beside a twin that's never flipped. test/graphics_reset.py really crashes Chromium's GPU process.

## The rules

The brief's three rules must always hold, and so must those in bold. Places are measured from the
middle of the head, whose radius is 100, with y going down.

### Locks and partings

- A head takes 24 locks, each up to 620 long. A lock grows from an end that's within 24 of the
  scalp. If both are, it grows from the one that was drawn first.
- A lock *falls* to a side once it has come down 50 or more from the middle, either below the eyes,
  or outside the head and 30 below its peak. Its last fall before it passes the chin counts. So one
  that droops less is a spike or a fringe, while a spike with big loops counts as an arch.
- A lock also *sweeps*, going by where it is once it's 55 from its start. It sweeps out if that's
  less than 45° from straight away from the chin, forward if it's more than 150°, and otherwise to
  a side. It goes left or right by its fall, or by its sweep if it has no fall.
- Two locks are neighbors if the patches of scalp nearest to them touch. They're parted if one goes
  left and the other right, even toward each other, or if one sweeps out and the other forward.
- When two locks fall to opposite sides, a root to the left of both their starts counts as nearer
  to the one that falls left, and likewise on the right. So they can start from the same spot.
- A strand's *main lock* is the one that it follows most, or the newest of those that it follows
  equally.
- **Every lock has at least 12 strands of its own,** which have its color and follow no other lock
  more. One that's short is lent the nearest roots to its start that others can spare, and older
  locks choose first. A lent strand follows just that lock, and a parting's line goes round it.

### Ties and braids

- A head takes 8 ties, and earlier ones choose first. A tie takes each loose strand that comes
  within 52 of it, unless that's less than 14 from its tip. That includes the hair of later locks.
- **A tie has at least 20 strands,** and falls out if a change leaves it fewer.
- A tie holds hair from the root to its last band. The tail fans out with static, but can't take
  another tie.
- One tie may hold both sides of a parting, and each strand keeps its color and its own way there.
  The tail follows the lock with the most hair in the tie, averaged with any hair that doesn't go
  the opposite way. Every strand runs down that one tail. So a tail that follows cut hair can more
  than halve strands that were never cut, until the tie is removed.

### The face

Hair covers the face if it comes within 14 of the eyes (±35, 12), nose (0, 36), mouth (0, 65) or
chin (0, 100).

- **At rest, blending and tying leave a clear face clear.** That goes for locks that are each clear
  alone, even if only because they were cut. Ties have two exceptions: a tail stays as it lies if
  its tie is less than 60 from any of the five places, or if even one of its strands would cover
  the face if it were loose, and cut as it was when it was tied.
- A strand takes the shape of just its main lock if its blend would cover the face and that shape
  wouldn't, or would do so later. It also does if the blend would ring the face, turn more than a
  right angle to get off it, or lie on the wrong cheek when that shape doesn't. But a clear blend is
  never given up for a shape that covers the face.
- Hair goes round the face on its way to a tie. A tail or a braid that would cover it is brushed to
  the tie's side, in one curve that ends straight down if it's long enough. On the forehead within
  24 of the middle, the side also goes by where the tail would pass the nose. A brushed tail loses
  any curls. It keeps its tie's place, its strands, and its length to within a tenth down its
  middle, though single strands may gain or lose more.

### Cuts

- A cut ends each strand and dotted lock at the crossing nearest its root, but leaves 12 of stubble.
  If nothing would be shortened, the page says why. Cuts aren't limited in number or length. Their
  ends fall and are gone within two seconds, and aren't counted or put in portraits.
- **Cut hair stays cut.** A cut strand is never longer than the cut left it, to within a hundredth,
  except while its main lock is one that was drawn after the cut. Dyeing can change which roots are
  lent, and so which strands those are. A strand that no cut crossed can grow if its lock is removed.
- A tie only holds a cut strand that reaches 14 past its last band. So a cut further down a tail
  trims it, and a strand that's cut any nearer, or above the top band, drops out and lies loose.
- A tie goes by its hair as it was when it was tied. So a trim doesn't move or brush its tail, and
  it doesn't pick up hair that a later cut found outside it. There are two exceptions. A braid is
  brushed if its new tuft would cover the face, and a tie that falls out can leave its last strands
  to a later one, which then takes a new shape.
- **A cut never lengthens a plait,** with those same exceptions, even if it cuts out the strands
  that the plait was shortened for. A cut across one moves its last band up just far enough to keep
  every strand, but no nearer to the top band than about 21. So a cut 60 or more below the top band
  keeps them all, and one within about 25 undoes the braid. Unplaited hair hangs lower, so the new
  tuft can end past the line: a little on straight hair, and by 50 or so on curls.
- A braid of hair that's already cut is made short enough to leave a tuft on three quarters of the
  strands that it could hold at all. Any that don't reach stay loose.

### What lies on top

- A newer lock's loose hair lies over an older one's, going by the nearest lock that a strand blends
  and has the color of. The darkest strands lie under the rest, and lent ones over them.
- Tied hair lies over loose hair, and a thin tail over a thick one, which it can partly hide. Tails
  and plaits lie over a parting's line, and bands lie over everything.
- **A color that's a third or more of a tie's hair shows in its plait and its tail.** Each color
  lies on top in a stripe as wide as its share. Lent strands lie over the stripes while they're at
  most a tenth of the tie.

### The tools

- Tie, Braid and Remove act where the pointer is let go, however long the drag.
- Remove takes out a tie within 34 of either band, or else the nearest dotted lock within 45, going
  by what a cut has left of it. So on a plait or a tail, it may take the lock and not the tie.
- **Flip shows the same hair in a mirror, and each tool still works where the pointer is.** Every
  strand, dotted lock, band and cut at (x, y) goes to (-x, y), and only the hair flips. A move gives
  the mirror image of what the mirrored move would do unflipped, so a tail that could go either way
  goes the other way.
- A flip is part of the style, and one step of Undo. It drops a half-drawn line. Ready-made styles
  come unflipped, and a bald head is never flipped, even if Remove took its last lock.
- The tools and Flip are locked during a trip and while the hair has static.
- Repeated advice piles up, and takes the taps on whatever it covers. On a short screen, that can be
  the face.

### The slide, portraits and saving

- With Draw, a tap or a line that begins on the slide or the railing works like its button, unless
  it makes a lock. A line that only ends there doesn't. While the child stands with static, a press
  on either works with any tool. The slide's rounded end, its last 25 or so, never answers.
- A portrait has the settled hair on the left, as Before, and the standing hair on the right, as
  After. It's of the style as it is once the hair has settled, about two seconds after the touch.
- **Save picture never saves a blank picture.** If the file is all one color, the page says that it
  couldn't be saved. After a graphics reset, every picture is painted again as soon as it can be.
- The browser keeps the style and the six newest different portraits, but not the static.
- Tabs share one style. A change in one shows in the others and clears their Undo, even during a
  trip or while the hair settles, so it can change the portrait that they're about to take.
- If the device asks for reduced motion, a trip is over at once and makes no sound, the hair doesn't
  quiver, and cut ends are gone at once.

## The code

It's all in site/src. The tests share samples.tests, and those that drive the page share
playing.tests.

| Files | What they do |
|-|-|
| style, stroke, tools, haircut, ideas | What someone has drawn, and the changes to it |
| hair, hair_rules | The whole head of hair, and what's always true of it |
| scalp, guide, parting, strand, lending, charge | Growing loose strands, and moving them |
| face, combing | The face, and keeping loose hair off it |
| catching, tail, brushing, plait_length, bundle, routing | Tying hair, from catching it to passing it through the bands |
| found | What a tie remembers of a cut |
| outing, park, figure, camera, scene, portrait, clipping | The trip, and what's in view |
| layers, paint/ | What lies over what, and drawing it on a canvas |
| salon, floor, playground, gallery, sound, keys, stage, panel, app | The state and the views |

It uses Stet's look, icons, dialog, toasts, shortcuts and extra/undo. It leaves out tooltips, since
children often play by touch, so each tool's hint is shown on the stage.
