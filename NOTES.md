# Notes

## Rules that must always hold
1. Whatever sizes I choose, no stem crosses itself or another, and nothing is drawn in my text or off
   my page. A runner never rejoins the vine or enters my border.
2. The whole vine hangs together from my root. Only the first stem starts there, or two runners back
   to back. Every other curl or runner has exactly one parent, leaves it smoothly and turns against it.
3. Nothing floats, and no leaf, flower or berry lies on anything but its own stalk or stem. A spot that
   no stem can reach gets leaves or stays bare, and a leaf of any shape hangs on its own stalk. A flower
   or berry also keeps `gap` from everything else, whatever sizes and gaps I choose.
4. The outline that I trace and the color picture show the same vine, in the same pen. The same page
   and seed always give me the same stems, leaves and flowers, with any `pen_width` or with none.
5. My page file is never overwritten. A run that's refused leaves my files as they were, and makes no
   new one.
6. A margin that lies open to my root gets its vine whichever seed I give, within the limits in
   README.md: any that has room for curls, and with runners, a narrow one and the room beyond it too.
   Runners go only where curls would leave it bare.

## Other rules
### The page file and the pictures
- Lengths are from 0.1 mm to 10 m, curls at least 2 mm, and positions within 10 m, which keeps the
  micrometer geometry exact. A flower has 1 to 100 petals.
- A member that the page file doesn't know is refused. A `pen_width` of `null` is the same as none.
- A polygon that crosses itself blocks all that it winds around.
- Only a thinned pen gets a warning. A bare margin doesn't, nor a kind of leaf or flower that's never
  drawn.
- A color picture that goes to a pipe or a device is sent before the outline.
- If `--outline` and `--color` name the same new file, it's there for a moment before the run is
  refused.

### The root
- The program chooses which way the vine sets off from the root.
- The root has to be as clear of the text and the border as any stem, or the page is refused. So the
  vine can't grow out of a blocked area, such as an initial.
- With runners, a root with room for neither a curl nor 10 mm of runner is refused. Two runners from
  the root count together, and the 10 mm doesn't scale with the other sizes.

### Curls
- A curl's stem reaches its spot by one circular arc, at most a few times as long as the curl is wide.
  Smaller curls have thinner stems.
- The vine tries again only where it leaves over 2% of the open room bare, with room there for a
  curl. It won't give up large curls to fill a small place, and it stops after a fixed amount of work.
  If it still stops short beside a root in a narrow margin, and the picture is over 2% bare, it starts
  afresh from small first curls, for as much work again.

### Runners
- Runners go around a block of text from both sides, and end where they meet.
- A runner passes a corner or a crossing that would barely hold a curl, and leads into curls where
  the room is about a tenth wider than `smallest_curl` for some way. With a `gap` of over a quarter of
  `largest_curl`, curls only grow from a runner's sides.
- A runner may cross a little of a wide margin to get to a narrow one, and curls that are in its way
  may be grown again differently.
- In a wide margin, a bare pocket or corner gets a runner only if over 2% of the room within
  `largest_curl` of it is bare. The longest such pockets get theirs first.
- A runner ends in a berry only if the page has flowers, whose colors it takes.

### Leaves and flowers
- On a curl, leaves shrink to about half their length to fit. The kinds are used about equally where
  they fit.
- `leaf_length` is measured on a leaf's outline, from its base to its tip. A vein that goes past the
  tip adds to it, and so do lobes behind the base.
- A leaf with such lobes may touch its own stalk, and may be turned over to fit.
- A vein may be drawn apart from its leaf's outline. Nothing else then comes between it and the
  leaf's base.
- A flower covers the end of its own stem. If its petals would miss that, one is turned toward it, or
  else the heart is drawn larger. One over 12 mm wide has two rings of petals.
- A flower's size goes with its curl's. Where `gap` is wide for the curl, a flower or berry is drawn
  smaller if it has to be, to let a branch start beside it.

### Gaps
- Gaps are measured to a shape's edge, and the pen line takes up part of them: all of its width beside
  a stem or stalk, and half beside a leaf, petal or berry.
- A branch or a stalk needn't keep `gap` from its own parent near the fork, but once it has left the
  parent it doesn't touch it again. Without runners, a vine in which a branch would, or would miss it by
  a hair, is grown afresh from the same seed.
- A branch may start within `gap` of its parent's inner turn, but not of its parent's flower or berry.
- The turns of one spiral, or the neighboring bends of one runner, needn't keep `gap` from each other.
