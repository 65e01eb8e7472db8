# Notes

## Open questions about the spec
1. Should a run take longer, where that might fill more? Rule 12 has no exception in your words, but
   the search for a way into a gutter stops after a fixed amount of work, to keep an A4 page to about
   three seconds. Where 5 mm margins meet at two T junctions, that can leave one bare (on about one
   seed in eight, on the worst page that I found). I kept the time, and README.md gives the limit.

## Rules that must always hold
1. Stems never cross each other, and no stem crosses itself.
2. Nothing is drawn in my text or off my page.
3. Every curl and runner starts at my root, or has exactly one parent and turns against it. Only
   the first stem starts at the root, or two runners back to back.
4. A stem leaves its parent smoothly, and the whole vine hangs together from my root.
5. A spot that no stem can reach gets leaves or stays bare. Nothing floats there. A leaf of any
   shape hangs on its own stalk, and lies on nothing else.
6. The outline that I trace and the color picture show the same vine, and I get it again whenever I
   give the same page and seed.
7. My page file is never overwritten.
8. No flower or berry lies on, or comes within `gap` of, anything but its own stem, whatever
   sizes and gaps I choose.
9. A run that's refused leaves my files as they were, and makes no new one.
10. A margin that has room for curls, and lies open to my root, gets its vine whichever seed I give,
    within the limits in README.md.
11. A runner never crosses or rejoins the vine, and never enters my text or border, whatever sizes I
    choose.
12. With runners, a narrow margin that lies open to my root gets its vine, and so does the room beyond
    it, within the limits in README.md. Runners go only where curls would leave it bare.
13. The outline and the color picture are drawn with the same pen.
14. A change of pen keeps the vine that I chose: the same page and seed give the same stems, leaves
    and flowers with any `pen_width` as with none.
15. A page without runners, with built-in leaves, that's at most 2% bare keeps the pictures that
    earlier versions gave it, unless a branch in them touched its parent a second time.

## Other rules
- The program chooses which way the vine sets off from the root.
- The root has to be as clear of the text and the border as any stem, or the page is refused. So the
  vine can't grow out of a blocked area, such as an initial.
- Lengths are from 0.1 mm to 10 m, curls at least 2 mm, and positions within 10 m, which keeps the
  micrometer geometry exact. A flower has 1 to 100 petals.
- A member that the page file doesn't know is refused.
- A polygon that crosses itself blocks all that it winds around.
- A curl's stem reaches its spot by one circular arc, at most a few times as long as the curl is
  wide. So it passes a short narrow place, but a long or crooked one takes a runner.
- In a wide margin, a bare pocket or corner gets a runner only if over 2% of the room within
  `largest_curl` of it is bare, and no curl is given up for it. A sliver stays bare. Such pockets
  get their runners last, the longest first, for a fixed amount of work.
- A curl that stays when runners are turned on keeps its leaves, but for any in a new stem's way.
- A runner has no spiral and no corner, bends left and right by turns, and has leaves on both sides.
  It leads into a curl, or ends in a leaf or berry, or tapers to a point if the page has neither.
- A runner, or a curl that leaves one, first bends against the way that its parent bends at the fork.
- A root with room for neither a curl nor 10 mm of runner is refused. Two runners from the root count
  together, and the 10 mm doesn't scale with the other sizes. So a root in a 3 mm margin gets a sprig.
- Runners go around a block of text from both sides, and end where they meet.
- A runner passes a corner or a crossing that would barely hold a curl, and leads into curls where
  the room is about a tenth wider than `smallest_curl` for some way. With a wide `gap`, the room has
  to be 3.6 times that too, since a smaller curl couldn't branch. With one of over a quarter of
  `largest_curl`, curls only grow from a runner's sides. A runner may cross a little of a wide
  margin to get to a narrow one, and curls that are in its way may be grown again differently.
- A runner ends in a berry only if the page has flowers, whose colors it takes.
- The vine tries again only where it leaves over 2% of the open room bare, with room there for a
  curl. It won't give up large curls to fill a small place, and it stops after a fixed amount of work.
  If it still stops short beside a root in a narrow margin, and the picture is over 2% bare, it starts
  afresh from small first curls, for as much work again.
- Smaller curls have thinner stems, and one that's too small for a flower ends in a berry.
- A flower covers the end of its own stem. If its petals would miss that, one is turned toward it, or
  else the heart is drawn larger. One over 12 mm wide has two rings of petals.
- A flower's size goes with its curl's. Where `gap` is wide for the curl, a flower or berry is drawn
  smaller if it has to be, to let a branch start beside it.
- Leaves shrink to about half their length to fit, and on a runner to a fifth of `leaf_length`. Broad
  kinds are shorter than slender ones, and the kinds are used about equally where they fit.
- A leaf whose lobes reach back past its base gets a longer stalk, which runs straight between them.
  It may touch that stalk, and may be turned over to fit.
- A vein may be drawn apart from its leaf's outline. Nothing else then comes between it and the
  leaf's base.
- A branch or a stalk needn't keep `gap` from its own parent near the fork, but once it has left the
  parent it doesn't touch it again, with runners or without. A branch may also start within `gap` of
  its parent's inner turn, but not of its parent's flower or berry.
- Without runners, a vine in which a branch would touch its parent again, or miss it by a hair, is
  grown afresh from the same seed, so all of it may change. Any other vine is left as it is.
- The turns of one spiral, or the neighboring bends of one runner, needn't keep `gap` from each other.
- `leaf_length` is measured on a leaf's outline, from its base to its tip. A vein that goes past the
  tip adds to it, and so do lobes behind the base.
- Gaps are measured to a shape's edge, and the pen line takes up part of them: all of its width beside
  a stem or stalk, and half beside a leaf, petal or berry. Without `pen_width`, that's at most a
  quarter of a gap.
- A pen that's too wide for the gaps is thinned with a warning, as rules 2, 5 and 8 call for. Nothing
  else warns: not a bare margin, nor a kind of leaf or flower that's never drawn.
- A `pen_width` of `null` is the same as none.
- If either picture can't be written, neither file changes. A color picture that goes to a pipe or a
  device is sent before the outline.
- If `--outline` and `--color` name the same new file, it's there for a moment before the run is
  refused.
