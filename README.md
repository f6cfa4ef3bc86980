# Hair After the Slide

Draw a few locks on a bald cartoon head, and the page fills in 600 strands. Then send their owner
down a plastic slide, and watch them stand up.

1. **Style the hair.** Drag from the top of the head to draw a lock. Locks that go opposite ways
   make a parting. Drag across the hair with Cut to shorten it. Tap with Tie or Braid to gather
   hair, and with Remove to take out a tie or a lock. Flip turns it all left to right. There are six
   ready-made styles too. Ctrl+Z undoes, and Escape drops a half-drawn line.
2. **Go down the slide,** as often as you like. Each trip adds static.
3. **Touch the railing.** The hair settles, and you get a before-and-after portrait to save.

It's written in Stet, whose pages are experimental. It has only been tried in Chromium.

    stet run --watch    # serves the page
    stet test           # needs Node 22.15 or later, and Chromium
    stet test --scripts # also resets Chromium's graphics, and needs Python 3.10 or later
    stet prove

## Where the brief was open

- "Before and after" means the slide. Before is on the left, with the hair settled, and After is on
  the right, with it standing up.
- **A lock falls to a side once it has come down beside the face,** 50 or more from the middle. It
  has to be either below the eyes, or outside the head's outline and 30 below its peak. The head's
  radius is 100. If it falls on both sides, the last one before it passes the chin counts. The limit
  is that a lock which droops less, or comes down nearer the middle, still counts as a spike or a
  fringe, while a spike with big loops counts as an arch.
- A lock also sweeps left, right, out or forward, going by where it is once it's 55 from its start.
  It sweeps out if that's less than 45° from straight away from the chin, forward if it's more than
  150°, and otherwise to a side.
- A lock goes left or right by its fall, or by its sweep if it has no fall. Neighbors are parted if
  one goes left and the other right, even toward each other, or if one sweeps out and the other
  forward. Two locks are neighbors if the patches of scalp nearest to them touch.
- When two locks fall to opposite sides, a root to the left of both their starts counts as nearer
  to the one that falls left, and likewise on the right. So they can start from the same spot.
- **Every lock has at least 12 strands of its own,** which have its color and follow it at least as
  much as any other lock. One that would be short is lent the roots nearest to its start that the
  others can spare, and older locks choose first. A lent strand follows just that lock. It stays in
  the patch that it was in, so no other strand changes, but a parting's line goes round it.
- **Locks that each leave the face clear leave it clear together,** while their hair is loose and at
  rest. That includes a lock that's only clear because it was cut. A strand takes the shape of just
  the lock that it follows most if its blend would cover the face sooner than that shape does. It
  also does so if the blend would ring the face, turn more than a right angle to get off it, or lie
  on the wrong cheek. It keeps its color. A lock that's drawn over the face still covers it.
- A tie holds hair from the root to its last band. The tail beyond that fans out with static, but
  can't take another tie.
- One tie may hold both sides of a parting, since a single ponytail needs that. Each strand keeps
  its color, and its own way to the tie. The tail follows the lock with the most hair in the tie,
  averaged with any hair that doesn't go the opposite way.
- **Ties leave a clear face clear,** while there's no static. It's clear if no strand comes within
  14 of the eyes (±35, 12), nose (0, 36), mouth (0, 65) or chin (0, 100). Places are measured from
  the middle of the head, with y going down.
  - A tail or a braid that would cover the face is brushed to the nearer side, in one curve that
    hangs straight down if it's long enough. That's the tie's side, but on the forehead within 24 of
    the middle, it also goes by where the tail would pass the nose. The tie keeps its place and its
    strands.
  - It keeps its length to within a tenth, measured down its middle. It loses any curls, and single
    strands may gain or lose more than that.
  - Hair that would be pulled over the face on its way to a tie goes round it.
  - A tail stays as it lies if it's clear already, if its tie is less than 60 from any of the five
    places, or if any of the hair in it covered the face when it was loose.
- **A newer lock's loose hair lies over an older one's,** on either side. For this, a strand belongs
  to the nearest lock that it blends and has the color of. The darkest strands lie under all the rest.
- **A color that's a third or more of a tie's hair shows in its plait and its tail.** Each color
  lies on top in a stripe as wide as its share, so one with a third fills a plait. Lent strands lie
  over other loose hair, and over a tie's stripes while they're at most a tenth of it. Tied hair
  lies over loose hair. Where two tails cross, the thinner one is in front, and can hide part of the
  other. Tails and plaits lie over a parting's line, and bands lie over everything.

## Haircuts

- **A cut ends each strand at the crossing nearest its root,** but leaves at least 12 of stubble.
  What's left of a loose strand lies where it did. A dotted lock is shortened in the same way, and
  Remove goes by what's left of it. If nothing would be shortened, the page says why. There's no
  limit on cuts, or on the length of the line.
- **Cut hair stays cut.** A cut strand is never longer, from root to tip, than the cut left it, to
  within a hundredth. A strand that no cut crossed can still grow if its lock is removed.
- A cut doesn't apply to a strand while it follows a lock drawn after the cut at least as much as
  any other lock. That includes a strand that's lent to such a lock. Dyeing can change which roots
  are lent, and so which strands those are.
- **A tie only holds a cut strand that reaches 14 past its last band.** So a cut further down a tail
  just trims it, and a strand that's cut any nearer, or above the top band, drops out and lies
  loose.
- **A cut across a plait moves the last band up,** just far enough to keep every strand. It goes no
  nearer to the top band than a quarter of a turn, which is about 21. So a cut 60 or more below the
  top band keeps all the strands. A nearer one keeps those that reach 14 past that shortest plait,
  and one within about 25 undoes the braid. Hair hangs lower once it's unplaited, so the new tuft
  can end past the line: a little on straight hair, and by 50 or so on curls.
- **A cut never lengthens a plait.** The last band stays, or moves up, or the braid comes undone,
  even if the strands that it had moved up for are cut out. The two exceptions are given below.
- A braid of hair that's already cut is made short enough to leave a tuft on three quarters of the
  strands that it could hold at all. Any that don't reach stay loose.
- A tail is shaped by the hair that it follows, and every strand in it runs down that one tail. So
  tying cut hair can more than halve strands that were never cut, until the tie is removed.
- **A tie goes by its hair as it was cut when it was tied.** That decides the way that its tail
  goes, and whether it's brushed off the face. So a tail that was left over the face doesn't swing
  aside when it's trimmed. Nor does a tie pick up hair that a later cut found outside it.
  But a braid is brushed if its new tuft would cover the face, and a tie that falls out can leave
  its last few strands to a later one, which then takes a new shape.
- The cut ends drop and are gone within two seconds. They're only on the stage, and aren't counted.

## Flipping

- **Flip shows the same hair in a mirror.** Every strand, dotted lock, band and cut at (x, y) goes
  to (-x, y), and flipping twice gives back exactly what was there.
- Only the hair flips. The child, the playground, the wind, the words and any cut ends that are
  still falling stay as they are, and so do the chosen tool, color and skin.
- **Each tool works where the pointer is,** on the hair that's seen there. The result is the mirror
  image of what the mirrored move would do to the unflipped style. So a tail that could go either
  way, like one tied on top of Long, goes the other way on a flipped head.
- A ready-made style comes unflipped. So does a bald head, even if Remove took its last lock.
- A flip is one step of Undo, and is part of the style, so it's saved, shared by tabs and kept in
  new portraits. It drops a half-drawn line, is locked by static, and is disabled on a bald head.

## Rules that are proved

These hold for every style and any amount of static. Most of the claims are gathered in
[hair.stet](site/src/hair.stet), and the rest are beside the code that they're about. They all share
these limits:

- They're about the hair that the page works out, before it's mirrored for a flip. How it's painted,
  on the stage or in a portrait, is only tested.
- Turning a tap or a drag into a place, a lock or a cut's line is only tested. So is measuring
  lengths, angles and distances.
- Nothing proves that the page can't stop with a panic.
- The claims about buttons, saving and portraits rest on Stet's model of a page, which is experimental.

| Proved | Only tested |
|-|-|
| **A strand never blends across a parting.** The locks that it blends are all neighbors, and no two of them go opposite ways. | Where the parting's line is drawn. |
| **Blending puts no hair over the face.** Before it's cut or tied, a strand only covers the face if the shape that its main lock alone gives it does too, and no further from the root. This is checked on every call: a blend that fails is swapped for that shape. | That this is the very strand that the lock grows when it's the only one, and so that locks that are each clear are clear together, cut or not. What counts as covering the face, and that the hair looks combed. |
| **A loose strand takes no shape or color from a lock that it doesn't blend.** Tied or not, it has the color of a lock that it does blend. Other locks can still change which ones it blends, how much of each, and whether it's lent. | That it does follow the locks that it blends. |
| **Partings are just where the rules above put them.** Each lock's sweep and fall keep to those limits, each root is in the patch of its nearest lock, and neighbors are parted just if they go opposite ways. | Smoothing a drawn lock, how near a lock counts as being to a root, and which roots are side by side. |
| **Every strand has one root, and the count never changes.** With any lock drawn there are exactly 600 strands, one at each root, under any static or wind. The build checks that the roots are all different, and on the scalp. | |
| **Every lock has at least 12 strands of its own,** tied or not. They have its color, and follow no other lock more. Roots are only lent to bring a lock up to 12, and lending changes no other loose strand. | That the lent roots are the nearest that can be spared, and that their hair can be seen. |
| **A tie holds the hair that's near it, and has at least 20 strands.** It takes each loose, uncut strand that comes within 52, unless it does so less than 14 from its tip. It takes no uncut strand that's further off. This goes by the locks as they are now, so a lock that's drawn later can join a tie. A tie is never left empty with 20 loose, uncut strands that it could take. | Which cut strands it takes, that earlier ties choose first, and that an empty tie is dropped. |
| **A tail is never an average of hair that goes opposite ways.** The rest of the hair in the tie goes along with it. | That the lock with the most hair leads, and that the tail follows that average unless it's brushed. |
| **The shape that's chosen for a tail leaves the face clear** at rest, from its top band to its tip. That's unless its tie is nearer than 60, or any of its hair would cover the face if it were loose, and cut as it was when it was tied. This is checked on every call: the page tries ways to brush a tail until one is clear, and panics if none is. A tail that's clear already isn't brushed. | That some way is clear, and that the finished tail is the one that was checked. The hair on its way to a tie, and a brushed tail's side, shape and length. |
| **Tied hair stays inside its tie.** Each tied strand's own curve passes through each of its bands. Static and wind move nothing between its root and its last band. A cut strand is only held if it reaches 14 past that band. | That the curve has no kink, the shape of a braid, and where its last band goes after a cut. |
| **A strand is never longer than its saved haircut,** tied or not, while it's at rest. Each lock saves the lengths left by the cuts since it was drawn. A strand goes by the lock that it follows most, or the newer of two that it follows equally. What's left of a loose strand lies where it did. A cut never raises or forgets a saved length, or changes a lock's shape or color. | **The rest of "cut hair stays cut":** that a cut saves a length for each strand that it crosses, and that it ends at the line. That the other tools keep the haircut, that a new lock starts uncut, and that trimming a tail moves nothing. Dotted locks, and the falling ends. |
| **A braid whose hair has been cut since it was tied is plaited no further than its saved limit,** or than it was when it was tied. That's the step that places the last band. | **The rest of "a cut never lengthens a plait":** that each cut saves the limit, and that the braid keeps its course. |
| **A flip loses nothing.** A flipped style has exactly the same hair, and two flips give back the same style. A new lock or tie goes on the side where it was put. Drawing, cutting, tying, dyeing and removing keep the flip, unless the head is left bald. | That the hair is shown in a mirror and nothing else is, and the wind. Where Cut and Remove act, what the button does, and that saving a flip changes no hair. |
| **A trip or a touch of the railing leaves the style as it was.** This tab can't save a style while the child is moving or has static, though another tab can. With no static or wind, every strand lies exactly as it was styled. | That saving a portrait or the sound setting leaves the style alone. |
| **Trips add up.** Each adds exactly one, and the railing leaves none, at any frame rate. | That a trip ends, and that static lifts the hair without stretching it. |
| **A portrait reads in order.** The left print is given "Before", "the slide" and no static. The right one is given "After", and the static of the portrait's trips. Both are given the portrait's own style. | That a portrait gets the right style and number of trips, and its own picture. The wording of that number, and the description for screen readers. |
| **Save picture only downloads once its check for a blank picture has passed.** | That the check is of the file that's saved, and finds a blank one. That the pictures come back after a graphics reset. |
| **The album keeps the six newest portraits.** A new one comes first, and only once, and the rest keep their order. | Saving and showing them. |

Page tests drive the controls in Chromium, and read back the counts, what's saved and some of the
pixels. They tell a portrait's painted words apart by their widths and a few letters' shapes, and
don't read its digits. No test listens to the sounds. test/graphics_reset.py crashes Chromium's GPU
process, and compares each canvas and the saved picture with what was shown before.

visit.tests uses the tools at random, and checks the haircut against a plain model after each.
flip.tests uses them between flips, beside a twin that's never flipped.

The limits of 24 locks, 8 ties and 6 portraits are part of their types, and are checked at run time
when a save is read.

## Other rules

- With Draw, a tap or a line that begins on the slide or the railing works like its button, unless
  it makes a lock. One that only ends there doesn't. While the child stands with static, a press on
  either works with any tool. The slide's rounded end, its last 25 or so, never answers.
- Repeated advice piles up, and takes the taps on whatever it covers. On a short screen, that can
  be the face.
- Tie, Braid and Remove act where the pointer is let go, however long the drag.
- The tools are locked while the hair has static, since it isn't lying where it was drawn.
- A head takes 24 locks and 8 ties. A lock may be drawn from either end, up to about three heads long.
  If both ends are within 24 of the scalp, it grows from the one that was drawn first.
- Remove takes out a tie by either of its bands. On a plait or a tail, it may take the lock instead.
- A tie needs 20 loose strands, and falls out if a change leaves it fewer.
- The browser keeps the style with its haircut and its flip, and the six newest different portraits, but not the static.
- If the browser resets its graphics, every picture is painted again as soon as it can be.
- **Save picture never saves a blank picture.** It looks at the file first, and says that it
  couldn't be saved if that's all one color.
- Tabs share one style. A change in one shows in the others, even during a trip, and clears their Undo.
  A portrait is of the style as it is once the hair has settled, about two seconds after the touch.
- If the device asks for reduced motion, a trip is over at once and makes no sound, the hair
  doesn't quiver, and cut ends are gone at once.
- Draw, Cut, Tie, Braid and Remove need a pointer. Everything else also works from the keyboard.

## The code

It's all in site/src.

| Files | What they do |
|-|-|
| style, stroke, tools, haircut, ideas | What someone has drawn, and the changes to it |
| scalp, guide, parting, strand, lending, bundle, charge, hair | Growing strands from a style, and moving them |
| face, combing, brushing | Keeping loose and tied hair off the face |
| outing, park, figure, camera, scene, portrait, clipping | The trip, and what's in view |
| layers, paint/ | What lies over what, and drawing it on a canvas |
| salon, floor, playground, gallery, sound, keys, stage, panel, app | The state and the views |

It uses Stet's look, icons, dialog, toasts, shortcuts and extra/undo. It leaves out tooltips, since
children often play by touch, so each tool's hint is shown on the stage.
