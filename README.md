# Scrolling Vine Margins

`vine` is for a calligrapher who has finished a page and wants a vine around the text. You tell it
where the writing is and where the vine starts. It finds roomy spots for curls, joins each to an earlier
one by a stem that leaves smoothly and winds the other way, ends the curls in flowers, and tucks leaves
into what's left. If you ask, it also sends leafy runners down the margins that are too narrow for a curl.

## A first page
Build the command, describe your page in a file, and draw it. This is an A5 page with one block of text,
and a vine that starts near the bottom left corner.

```sh
stet build -o vine
cat > page.json <<'PAGE'
{"width": 148, "height": 210, "root": [14, 196], "blocked": [{"rect": [40, 40, 76, 100]}]}
PAGE
./vine page.json --outline outline.svg --color color.svg
```

That saves two pictures of the same vine: outline.svg for tracing, and color.svg in color. Both print
at the page's true size.

`--seed` grows another vine on the same page. `--guides` also draws the blocked areas in pale blue, to
line the tracing up with the writing. There are more pages to try in examples/, and columns.json has
runners.

```sh
./vine examples/psalm.json --outline outline.svg --color color.svg
./vine examples/letter.json --outline outline.svg --color color.svg --seed 7 --guides
./vine examples/columns.json --outline outline.svg --color color.svg
```

The exit code is 1 if no vine can start at the root, 2 for a mistake in the command or the page
file, and 3 if a picture can't be saved. A run that's refused changes no file and leaves no new one.

## The page file
A page file is JSON. Lengths are in millimeters, and positions are measured from the top left corner.
`root` is where the vine starts, and `blocked` lists the areas that it has to keep out of.

```json
{
  "width": 148,
  "height": 210,
  "root": [14, 196],
  "blocked": [
    {"rect": [40, 40, 76, 100]},
    {"circle": [78, 160, 12]},
    {"polygon": [[28, 30], [60, 30], [28, 70]]}
  ],
  "leaves": [{"shape": "ivy"}, {"shape": "M0 0 Q-12-12 0-30 Q12-12 0 0 M0 0 V-20", "color": "#dcae3e"}],
  "flowers": [{"petal": "round", "petals": 5, "color": "#c8473f", "heart_color": "#e9b93c"}]
}
```

A rect is its left, top, width and height, and a circle is its center and radius. Blocked areas may
overlap or run off the page. The first four members are needed, and these are optional:

| Member | Default | Meaning |
|-|-|-|
| `leaves` | ivy and laurel | The kinds of leaf. `[]` for none |
| `flowers` | a red and a blue | The kinds of flower. `[]` for bare spirals |
| `runners` | `false` | Whether to send runners where curls don't fit |
| `largest_curl`, `smallest_curl` | 38, 10 | How wide a curl may be. For curls in a narrow margin, lower the smallest |
| `stem_width` | 1.2 | The thickest stem |
| `pen_width` | 0.17 (see "The pen") | The line around each shape, from 0.1 to 2 |
| `leaf_length` | 11 | The longest leaf |
| `border` | 8 | Left bare along the paper's edge |
| `text_gap` | 2.5 | Left bare around each blocked area |
| `gap` | 0.8 | Left bare between stems, leaves and flowers |
| `curl_gap` | 3.5 | Left for leaves between curls |
| `stem_color`, `paper_color` | brown, none | As `#rgb` or `#rrggbb` |

A leaf's `shape` or a flower's `petal` is `laurel`, `ivy`, `heart`, `oak`, `round`, `pointed` or
`slender`, or your own as SVG path data (a path's `d`, without the arc command `A`). Draw it at any
size and any way up. Begin the outline where it's attached: the point farthest from there is its
tip. Any further subpaths are drawn on it as veins. A leaf's lobes may reach back past its base, as a
water lily's do: its stalk is then longer, and runs between them.

Some sizes and shapes cost you leaves or flowers, with no warning:

- A thick stem or small curls can leave only berries, since a curl that's too small for a flower ends in
  one.
- A long `leaf_length` can leave no leaves.
- One slender kind of leaf shrinks the others, since broad kinds are drawn shorter than the slenderest.

## How much gets filled
A margin's room is what's outside the border and the text's gap, and a place there is bare if it's
farther than `smallest_curl` from everything drawn. Where the vine stops short of an open margin, it's
cut back and tries again. If that doesn't help, the run still exits with 0.

If a narrow margin stays bare, lower `smallest_curl` or turn on runners. With curls alone, these are
the limits:

- With the default sizes and gaps, a straight A4 margin with 12 mm of room or more is at most 5%
  bare, from any root that isn't refused and on any seed.
- **With less than 12 mm,** the vine may run only one way from a root near the margin's center line,
  and leave half of it bare. Put the root at the margin's edge or end, or lower `smallest_curl` to 2
  or 3 mm less than the room. In 5 mm or more, the vine then comes within 15 mm of both ends.
- **With less than 5 mm,** smaller curls may not help, since a branch can't get back past the root. Use
  runners, with a `smallest_curl` of 2 or 3.
- With the default stem, the vine spreads over an empty page for any `gap` up to a quarter of
  `largest_curl`. **A wider `gap`** can stunt it, so raise `largest_curl` with it. A `gap` or
  `curl_gap` that's wider than `smallest_curl` also leaves bare places between the curls.
- A stem passes a short gate that's too narrow for a curl, but not a long or crooked one.
- A root in a narrow margin, at about a stem's reach from a wide one, may be refused on some seeds and
  not on others.

## Runners
With `"runners": true`, a waving stem goes wherever curls would leave a margin or a gutter bare. It
has leaves on both sides, as small as a fifth of `leaf_length`. Where the way opens out it leads into
curls, and otherwise it ends in a leaf or a berry, or in a point if the page has neither. The root
may then be in a narrow margin. A page that curls fill gets the same pictures as without runners,
but for a few where `gap` and `stem_width` together are about as wide as a curl. A bare sliver in a
wide margin gets no runner. A curl is given up only to let a runner into a margin, and the curls that
stay keep their leaves, but for any in a new stem's way.

With the default sizes and gaps, you can expect this on A4:

- Each margin or gutter with 5 mm of room or more, that's joined to the root by a way that wide, is
  at most 5% bare.
- In a straight narrow margin, a runner changes its bend every 6 to 25 mm, swings across at least a
  third of the room, and averages a leaf for each 15 mm or less.

With other sizes, the 5 mm becomes `stem_width` + 2 × `gap` + a fifth of `leaf_length`, or half of
`smallest_curl` if that's less, and the waves scale with it and with the margin. In
examples/columns.json that's 3.3 mm, and runners fill a 3.5 mm gutter on A5. With a wide `gap`, a
small curl would plug its margin, so a runner goes on until the room is about 3.6 times `gap`. These
limits remain:

- That least room is never under 1 mm, `gap`, a sixth of `smallest_curl`, or 1/250 of the page's
  longer side.
- **A margin with under four fifths of the least room** (4 mm by default) stays bare, and a root in
  it gets only a short sprig. Between that and the least room, it may go either way.
- Within a bend or two of a corner, a fork or the root, a bend may be shorter or flatter. Rarely, a
  runner swings a little less than a third of its room elsewhere too.
- Where the vine is in a runner's way, it's cut back and tries again, for a fixed amount of work. At
  narrow junctions that can run out, and **leave a gutter or a margin bare. Another seed is the
  remedy.** It happened in 1 of 3,420 runs on A4 pages of two columns, with margins and gutters of 5 to
  12 mm. But some pages are prone to it. That one, whose root is beside a crossing of 5 mm gutters, did it
  on 42 of 60 seeds, and one where 5 mm margins meet at two T junctions did it on 7 of 60.
- The pockets that a wide `curl_gap` leaves between curls get runners last, for about a second on A4.
  If there are very many, some stay bare.
- With a `gap` of over a quarter of `largest_curl`, runners have the wide margins to fill too. On a
  nearly empty page they can leave a quarter of it bare, so raise `largest_curl`.
- Leaves that are too large for the margin even at a fifth of `leaf_length` are left out. If there
  are no flowers either, a runner has nothing to end in, and isn't sent.

## The pen
`pen_width`, from 0.1 to 2 mm, is the width of the line around every stem, stalk, leaf, petal and
berry, in both pictures. Veins are three fifths of it. A change of pen keeps the vine as it is.

So the vine makes no room for a wide pen, and **a pen that's too wide for the gaps is thinned.** The
run says so, names the gap that limits it, and still exits with 0. Widening that gap grows another
vine. The line is at most:

- `border`, so that it stays on the page;
- `text_gap`, if anything is blocked, so that it stays out of the text;
- two thirds of `gap`, if there are leaves or flowers, so that none is joined to its neighbor. That's
  0.533 mm by default, and a 1 mm pen needs a `gap` of 1.5.

With a pen of over half of `gap`, the lines of two stems or stalks may run together where they pass
closest. With any pen, so may those of a branch and its parent, or of a spiral's turns.

If `pen_width` is left out, the line is a seventh of `stem_width`, which makes it 0.17 mm by default.
It's then also at most a quarter of `border`, `text_gap` and `gap`, so a small one thins it: 0.1
gives a 0.025 mm line. The guides always have this width.

## How long it takes
With the default curls, an A4 page takes about a second, or up to two if part of it can't be filled.
Each square meter of margin takes about 25 seconds. A wide range of curls is much slower: an empty A2
page with curls from 2 to 400 mm takes 45 seconds.

With runners, an A4 page takes up to about three seconds, or seven if it has very small curls, many
gutters and a wide `curl_gap`. Where a wide `gap` leaves runners most of an empty page to fill, it can
take 10 to 25 seconds.

## If a run is cut short
A kill, a power cut or a disk fault between replacing the two files can leave a new outline beside
the old color picture. Running the command again mends that.

## What's proved, and what's tested
Each curl, runner and leaf's stalk has a center line of short straight pieces, in whole micrometers.
A search proposes them, and each is checked as it's added and passed over if it fails. It's proved
that whatever passes that check (src/vine.stet) keeps these rules:

- Leaving aside the point that each starts from, no center line crosses or touches itself or another.
  So a branch or a stalk never comes back to its parent's center line, unless at the root itself.
- Every point of a center line is on the page, and outside the outline of every blocked area. The
  root alone could be on an outline.
- The first stem starts at the root. If it's a runner, one more runner may start there, within 15
  degrees of straight back.
- Every other curl or runner starts on an earlier one, its parent. It sets off within 15 degrees of
  the parent's heading, and first bends the opposite way from the parent at that fork.
- Every stalk starts on a curl or a runner.
- A curl bends one way all along. That it's a smooth spiral is only tested.
- A runner bends both ways, and has no corner: it turns at most 15 degrees from one piece to the next.

These are proved too:

- The drawing, which is the list of shapes to be drawn, has one stem or stalk centered on each of
  those center lines, and no others. It has at least one stem, and as many leaves as stalks
  (src/drawing.stet).
- Both pictures are made from that one drawing, which is of the page that was read, and depends on
  nothing but the page and the seed. Neither picture is saved in the other's file (src/main.stet).
- A picture is saved only after the system has said that its file isn't the page file, and nothing
  else is written. Nothing is removed but a picture that this run has saved. Another program could
  still move a file in between.

The proofs stop at center lines. They start from the root, page size and outlines in micrometers,
and end before the SVG's text. They say nothing of widths, gaps or the pen, so the lines that you see
can touch where center lines don't (see "The pen"). Nor do they say where leaves and flowers lie, or
that a page which has room gets a vine. These things are only tested:

- The pictures themselves. Tests read the SVG back and measure it with separate geometry
  (src/rules.tests), on crowded pages and on generated ones that vary in their size, root, kinds of
  block, gaps, curl sizes, stem width, leaves and flowers. They check that:
  - the stems and stalks have the proved center lines, and both pictures have the same paths;
  - nothing is in the border, or within `text_gap` of a blocked area;
  - no pen line is off the page or in the text, or joins a leaf or flower to its neighbor;
  - a stem or stalk has a width all along, of at most `stem_width`;
  - at its full width, a stem or stalk never crosses itself, lies on its parent only in one stretch
    at the fork, and keeps `gap` from the other stems and stalks, apart from its own branches;
  - each curl or runner leaves its parent smoothly, and turns against it;
  - a curl has no corner, and winds at least once around;
  - a runner has no spiral, and ends in a curl, a leaf, a berry or a point;
  - a leaf is on the end of its stalk, and keeps `gap` from the rest of the vine;
  - each curl ends under a flower or berry, which keeps `gap` from the rest of the vine;
  - a page is refused only if its root is in the text or has little room.

  A flower's gap is measured exactly. The others may be short by up to 0.003 mm, which is rounding.
- That the vine fills the margins, and that large curls have large flowers. The bare share is
  measured on the SVG (src/filling.tests), over many seeds, and on generated margins, roots and gaps.
  The search is random, so "any seed" rests on those tests.
- That small curls reach both ends of a margin with 5 to 12 mm of room, from generated roots.
- That a leaf with lobes behind its base grows about as often as one without, and on runners too.
- That runners fill narrow margins and the room beyond them, and their bends, swing and leaves. Each
  margin is measured by itself on the SVG (src/margins.tests), also on generated pages of two columns
  and on round and slanted text, and with generated gaps of up to two thirds of `smallest_curl`.
- That a page gets the pictures that earlier versions gave it (on 19 pages, six of them with runners).
- That runners don't change a page that curls fill (on a few pages). On generated pages with wide
  margins, they keep every curl, go only to what was bare, and change no leaf away from a new stem.
- That both pictures show the chosen pen, and that a change of pen keeps the vine.
- That an A4 page which can't be filled is still quick, and so is one with runners and curls of
  any size from 3 mm.
- That a refused run leaves every file as it was, and no new one, whatever the two names.
- That both pictures are saved whole, that neither file changes if one can't be written, and that a
  link to the page file is seen to be the page file.
- Reading the page file and the shapes, and turning the blocked areas into outlines.

## Finding your way in the code
Start at `design` in src/drawing.stet, which lists the stages of the work. These modules are in src/:

| Job | Modules |
|-|-|
| Read the page, and save the pictures | main, page, shape, path_data, picture |
| Decide what may be added to the vine (proved) | vine, line, winding, exact |
| Hold the growing plant, and the room that's left | plant, parting, outlet, room, plane |
| Grow the curls | growth, buds, spots, curl, scroll |
| Grow them again where they stop short | pruning, survey, grid |
| Send runners | sending, pockets, ways, route, launching, laying, wave, runner |
| Add the flowers, the leaves and the outlines | flowers, leaves, ribbon |
| Say what's bare, and how long to search | bare, work |

The numbers in bare.stet and work.stet decide which vine a page gets, so changing one changes the
pictures. A module's own tests are beside it, and those that measure whole pictures are named for their
subject, such as pen.tests. .ci/run runs all of the proofs and tests.
