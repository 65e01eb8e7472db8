# Reviews

## 2027-01-07, at e48eb1b
There are two bugs, both with runners and small curls. I found none in `pen_width`.

### What I tried
- The ticket's cases, and pens at and past each limit. Both pictures have the same widths.
- 2,000 generated pages of mixed sizes, gaps, blocks and shapes. None panicked. On about 500 of them I
  also found that the pictures in color are those from before the ticket, that a 0.5 pen keeps the
  vine, and that sampled points keep out of the border and the text's gap.
- 1,900 A4 pages with the default sizes: columns, stanzas, ragged lines, gates and single margins, with
  roots at edges and in corners. No margin that I measured was over 5% bare.
- A0, a 2 m scroll, a block for each of 290 words, and a polygon of 3,000 corners: 7 seconds at most.
- Links to the page file, folders and devices as pictures, a page file that's cut short or repeats a
  member, a picture as the page file, odd seeds, and four runs at once. No file was harmed.

### Bugs
**1. With small curls and leaves, runners take a page from seconds to a minute or more.**

    {"width": 210, "height": 297, "root": [14, 283], "blocked": [{"rect": [60, 90, 90, 100]}],
     "smallest_curl": 3, "leaf_length": 4, "curl_gap": 6, "runners": true}

It should take a few seconds. README.md says "With runners, an A4 page takes up to about three
seconds", and the range of curls doesn't explain it: without runners, this page takes 1.4 seconds and
is only 0.3% bare. It took **40 seconds** on an idle machine. This A3 page took **91 seconds,** against
4.4 without runners:

    {"width": 297, "height": 420, "root": [148, 406], "blocked": [{"rect": [90, 120, 120, 150]}],
     "smallest_curl": 3, "leaf_length": 4, "curl_gap": 8, "runners": true}

**2. Runners are sent into wide margins that curls have filled, and the curls there are replaced.**

    {"width": 210, "height": 297, "root": [14, 283], "blocked": [{"rect": [40, 40, 130, 207]}],
     "smallest_curl": 5, "leaf_length": 5, "runners": true}

Use `--seed 12`. Without runners, all that's bare is a sliver in the corner behind the root, between
(8, 288) and (15, 289), which is under 0.05% of the room. So the pictures should be the same, or differ
only there. NOTES.md says "Runners go only where curls would leave the margin bare. A page that curls
fill gets the same pictures with runners as without". README.md's exception, for a `gap` and
`stem_width` about as wide as a curl, doesn't apply.

Besides a runner at the root, the program drew one from (197, 208) to (200, 182) and one from
(16, 111) to (9, 106), where nothing was bare. Only 24 of the 60 curls were kept. With `--seed 3`, four
of five runners are where nothing was bare. The pictures change on 10 of the seeds from 1 to 12.

### For the owner to decide
README.md or NOTES.md allows each of these. "The A5 page" is
`{"width": 148, "height": 210, "root": [14, 196], "blocked": [{"rect": [40, 40, 76, 100]}]}`.

1. **A wide pen isn't drawn as given** (the open question in NOTES.md). On the A5 page, pens of 0.7, 1
   and 2 all give a 0.533 mm line, with a warning and exit code 0. With a `gap` of 0.1, even the 0.1 pen
   is thinned, to 0.067 mm. A wider `gap` grows another vine, so a chosen vine can't have that pen.
2. **Lines can run together, with no warning.** On the A5 page with your 0.5 pen, a stalk's line meets
   that of another stalk, or of a stem that isn't its own, in six places, such as (77, 171). With
   `"leaves": [], "flowers": [], "pen_width": 2`, the pen isn't thinned, and neighboring curls fuse.
   Should the run warn of that?
3. **A margin can be left mostly bare, with no warning** and exit code 0. Should the run say so? On A4:
   - `"root": [13.5, 148], "blocked": [{"rect": [21.5, 0, 200, 297]}]`, which is 11 mm of room, is 43%
     bare.
   - `"root": [105, 148], "blocked": [], "gap": 8, "largest_curl": 16` gets one curl, and is 98% bare.
   - `"root": [190, 280], "blocked": [{"rect": [15.5, 15.5, 150, 230]}], "runners": true,
     "flowers": [], "leaf_length": 60` leaves the 5 mm left margin 97% bare.
