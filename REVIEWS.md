# Reviews

## 2027-01-07, at e48eb1b
There are two bugs, both with runners and small curls. I found none in `pen_width`.

### What I tried
- The ticket's cases, and pens at and past each limit. Both pictures have the same widths.
- 2,000 generated pages of mixed sizes, gaps, blocks and shapes. None panicked. On about 500 of them I
  also found that the pictures in color are those from before the ticket, that a 0.5 pen keeps the
  vine, and that sampled points keep out of the border and the text's gap.
- 1,900 A4 pages with the default sizes: columns, stanzas, ragged lines, gates and single margins, with
  roots at edges and in corners. No margin that I measured was over 5% bare.
- A0, a 2 m scroll, a block for each of 290 words, and a polygon of 3,000 corners: 7 seconds at most.
- Links to the page file, folders and devices as pictures, a page file that's cut short or repeats a
  member, a picture as the page file, odd seeds, and four runs at once. No file was harmed.

### Bugs
**1. With small curls and leaves, runners take a page from seconds to a minute or more.**

    {"width": 210, "height": 297, "root": [14, 283], "blocked": [{"rect": [60, 90, 90, 100]}],
     "smallest_curl": 3, "leaf_length": 4, "curl_gap": 6, "runners": true}

It should take a few seconds. README.md says "With runners, an A4 page takes up to about three
seconds", and the range of curls doesn't explain it: without runners, this page takes 1.4 seconds and
is only 0.3% bare. It took **40 seconds** on an idle machine. This A3 page took **91 seconds,** against
4.4 without runners:

    {"width": 297, "height": 420, "root": [148, 406], "blocked": [{"rect": [90, 120, 120, 150]}],
     "smallest_curl": 3, "leaf_length": 4, "curl_gap": 8, "runners": true}

**2. Runners are sent into wide margins that curls have filled, and the curls there are replaced.**

    {"width": 210, "height": 297, "root": [14, 283], "blocked": [{"rect": [40, 40, 130, 207]}],
     "smallest_curl": 5, "leaf_length": 5, "runners": true}

Use `--seed 12`. Without runners, all that's bare is a sliver in the corner behind the root, between
(8, 288) and (15, 289), which is under 0.05% of the room. So the pictures should be the same, or differ
only there. NOTES.md says "Runners go only where curls would leave the margin bare. A page that curls
fill gets the same pictures with runners as without". README.md's exception, for a `gap` and
`stem_width` about as wide as a curl, doesn't apply.

Besides a runner at the root, the program drew one from (197, 208) to (200, 182) and one from
(16, 111) to (9, 106), where nothing was bare. Only 24 of the 60 curls were kept. With `--seed 3`, four
of five runners are where nothing was bare. The pictures change on 10 of the seeds from 1 to 12.

### For the owner to decide
README.md or NOTES.md allows each of these. "The A5 page" is
`{"width": 148, "height": 210, "root": [14, 196], "blocked": [{"rect": [40, 40, 76, 100]}]}`.

1. **A wide pen isn't drawn as given** (the open question in NOTES.md). On the A5 page, pens of 0.7, 1
   and 2 all give a 0.533 mm line, with a warning and exit code 0. With a `gap` of 0.1, even the 0.1 pen
   is thinned, to 0.067 mm. A wider `gap` grows another vine, so a chosen vine can't have that pen.
2. **Lines can run together, with no warning.** On the A5 page with your 0.5 pen, a stalk's line meets
   that of another stalk, or of a stem that isn't its own, in six places, such as (77, 171). With
   `"leaves": [], "flowers": [], "pen_width": 2`, the pen isn't thinned, and neighboring curls fuse.
   Should the run warn of that?
3. **A margin can be left mostly bare, with no warning** and exit code 0. Should the run say so? On A4:
   - `"root": [13.5, 148], "blocked": [{"rect": [21.5, 0, 200, 297]}]`, which is 11 mm of room, is 43%
     bare.
   - `"root": [105, 148], "blocked": [], "gap": 8, "largest_curl": 16` gets one curl, and is 98% bare.
   - `"root": [190, 280], "blocked": [{"rect": [15.5, 15.5, 150, 230]}], "runners": true,
     "flowers": [], "leaf_length": 60` leaves the 5 mm left margin 97% bare.

## 2027-01-07, at 9764cdf
A second look at the same code, in places that the review above left out. There are three more bugs.
I didn't try its two again.

### What I tried
- Leaves and petals of my own, as odd path data, with veins past the outline, and 1,500 corners. On
  1,800 small pages with generated shapes, and hairline or self-crossing blocks, I measured the SVG's
  outlines. Nothing crossed, or came within `gap`, `text_gap` or the border, where it shouldn't.
- About 3,800 A4 pages with slanted, zigzag, ring-shaped, tapering or snaking margins, or grids of
  blocks, most with runners. 2,000 had a random root, and about 1,200 had other sizes or no leaves or
  flowers. None panicked or took over 6 seconds, and no page was over 2% bare.
- Roots at the limit of being refused, over several seeds, and README.md's advice for narrow margins.
- A write that fails partway (by a limit on file size), overlong names, dangling and looped links, pipes
  for all three files, and a byte order mark. No file was harmed.

### Bugs
**1. A leaf whose lobes reach back past its base can be left out altogether, though it has room.**
This is a water lily's leaf, attached at the end of its notch:

    {"width": 148, "height": 210, "root": [14, 196], "blocked": [], "curl_gap": 25,
     "leaves": [{"shape": "M0 0 L-30 -4 C-30 -45 40 -45 40 0 C40 45 -30 45 -30 4 Z"}]}

The vine should have leaves. SPEC.md says that her shapes fill the leftover pockets, the shape follows
README.md's rules, and it shrinks to about 10 mm across, with 25 mm between the curls. The program drew
**no leaf at all,** with no warning and exit code 0. Seeds 1 to 12 give 0 to 3 leaves, where `ivy` gets
91 to 107. The A5 page above, with this leaf and the default gaps, gets none on any of those seeds.

An arrowhead leaf does grow on curls, but not on a runner in 5 mm of room:

    {"width": 210, "height": 297, "root": [105, 280], "blocked": [{"rect": [15.5, 0, 200, 250]}],
     "runners": true, "leaves": [{"shape": "M0 0 L-30 -14 Q20 -25 60 0 Q20 25 -30 14 Z"}]}

README.md promises a leaf for each 15 mm, which is 16 here, unless it's too large for the margin at a
fifth of `leaf_length`. At that size it's 3.3 by 1.3 mm, and I found 27 places beside the runner that
hold that and `gap`. The **240 mm of runner has no leaf** on seeds 1 to 12, where `ivy` gets 17 to 23.

**2. README.md's cure for a half-bare margin fails in 4 or 5 mm of room.**

    {"width": 210, "height": 297, "root": [10.5, 148], "blocked": [{"rect": [15.5, 0, 200, 297]}],
     "smallest_curl": 3}

The vine should run both ways. README.md warns that it may not in under 12 mm, and says to "Lower
`smallest_curl` to 2 or 3 mm less than the room", which this page does. It still runs only one way, and
leaves **half of the margin bare,** on seeds 1, 3, 5, 7, 10 and 11 of the first 12. The other six fill it,
so there's room (rule 10 in NOTES.md). A `smallest_curl` of 2 fails on four of the 12. With 4 mm of room
(the block at 14.5, the root at 10, and `smallest_curl` 2), all 12 fail. In 6 mm or more, the cure worked.

**3. Whether a root is refused can depend on the seed.** It's rare: one of 60 roots that I tried at about
a stem's reach from a wide margin.

    {"width": 210, "height": 297, "root": [11, 186], "blocked": [{"rect": [16, 20, 160, 230]}]}

Seed 1 grows 15 curls, so every seed should give a vine (rule 10). Seeds 2, 5, 7 and 11 of the first 12
exit with 1 and "there's no room for a curl near the root". Nothing says that another seed would do.

### For the owner to decide
NOTES.md allows each of these. All are on the A5 page, with no warning and exit code 0.

1. **Your flowers may never be drawn.** With `"stem_width": 3.5`, or `"largest_curl": 12`, every curl ends
   in a berry. Likewise, `"leaf_length": 30` gives 5 leaves, and 40 gives none. Should the run say when a
   kind that you gave isn't in the picture?
2. **One slender leaf shrinks all the other kinds.** Ivy is 4 to 7.5 mm long beside laurel, and 1.8 to
   3.5 mm beside a blade of grass, `M0 0 Q50 -6 100 0 Q50 6 0 0`, which is small to trace. Should each
   kind have a length of its own?
