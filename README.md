# Scrolling Vine Margins

`vine` fills the margins of a written page with a vine of branching spirals. It finds roomy spots
for curls, joins each to an earlier one by a stem that leaves smoothly and winds the other way, ends
the curls in flowers, and tucks leaves into what's left. It saves one SVG in outline for tracing and
one in color. Both print at the page's true size.

    stet build -o vine
    ./vine examples/psalm.json --outline outline.svg --color color.svg
    ./vine examples/letter.json --outline outline.svg --color color.svg --seed 7 --guides

`--seed` grows another vine on the same page. `--guides` also draws the blocked areas in pale blue,
to line the tracing up with the writing. An A4 page takes about a second, and each square meter of
margin about half a minute.

The exit code is 1 if no vine can start at the root, 2 for a mistake in the command or the page
file, and 3 if a picture can't be saved.

## The page file
It's JSON. Lengths are in millimeters, from the top left corner.

```json
{
  "width": 148,
  "height": 210,
  "root": [14, 196],
  "blocked": [
    {"rect": [40, 40, 76, 100]},
    {"circle": [78, 160, 12]},
    {"polygon": [[28, 30], [60, 30], [28, 70]]}
  ],
  "leaves": [{"shape": "ivy"}, {"shape": "M0 0 Q-12-12 0-30 Q12-12 0 0 M0 0 V-20", "color": "#dcae3e"}],
  "flowers": [{"petal": "round", "petals": 5, "color": "#c8473f", "heart_color": "#e9b93c"}]
}
```

A rect is its left, top, width and height, and a circle is its center and radius. Blocked areas may
overlap or run off the page. The first four members are needed, and these are optional:

| Member | Default | Meaning |
|-|-|-|
| `leaves` | ivy and laurel | The kinds of leaf. `[]` for none |
| `flowers` | a red and a blue | The kinds of flower. `[]` for bare spirals |
| `largest_curl`, `smallest_curl` | 38, 10 | How wide a curl may be. For a narrow margin, lower the smallest |
| `stem_width` | 1.2 | The thickest stem |
| `leaf_length` | 11 | The longest leaf |
| `border` | 8 | Left bare along the paper's edge |
| `text_gap` | 2.5 | Left bare around each blocked area |
| `gap` | 0.8 | Left bare between stems, leaves and flowers |
| `curl_gap` | 3.5 | Left for leaves between curls |
| `stem_color`, `paper_color` | brown, none | As `#rgb` or `#rrggbb` |

A leaf's `shape` or a flower's `petal` is `laurel`, `ivy`, `heart`, `oak`, `round`, `pointed` or
`slender`, or your own as SVG path data (a path's `d`, without the arc command `A`). Draw it at any
size and any way up. Begin the outline where it's attached: the point farthest from there is its
tip. Any further subpaths are drawn on it as veins.

## What's proved, and what's tested
Each stem has a center line of short straight pieces, in whole micrometers. A search proposes
curls, and each is checked as it's added and passed over if it fails. It's proved that whatever
passes that check (src/vine.stet) keeps these rules:

- Leaving aside the point that each starts from, no center line crosses or touches itself, another,
  or any of the outlines that the vine was given.
- The first curl starts at the root. Every other has one parent, an earlier curl, starts on it within
  15 degrees of its heading, and bends the opposite way all along.

The rest is only tested:

- That those outlines are the blocked areas and the page's edge, and that the root is outside the text.
- The pictures themselves. On generated pages, a test reads the SVG back and checks that nothing is in
  the text or the border, that each stem at its full width meets just one earlier stem, and that a leaf
  meets only its own stalk. It also checks that each curl ends in a flower or berry, whose edge is at
  least `gap` from every other stem, stalk, leaf, flower and berry. The pages vary in their blocked
  areas, curl sizes, gaps and stem width.
- That the vine fills the margins, that large curls have large flowers, that both pictures show the
  same vine, that a seed repeats, and that the page file isn't overwritten.
- Reading the page file and the shapes.
