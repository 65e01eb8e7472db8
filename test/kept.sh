#!/bin/sh
# Each page should get the picture that it always did. They're chosen to use up the budgets of work,
# so that a change to a cost or a budget shows. Each line has how the color picture's SHA-256 begins,
# the seed, and the page.
set -eu

while read -r digest seed page; do
  echo "$page" > page.json
  "$PROGRAM" page.json --outline outline.svg --color color.svg --seed "$seed" < /dev/null
  sha256sum color.svg | grep -q "^$digest" || { echo "another vine on seed $seed: $page"; exit 1; }
done <<'PAGES'
fe1c948cd59d1bf8 1 {"width": 210, "height": 297, "root": [10.5, 148], "blocked": [{"rect": [15.5, 0, 200, 297]}], "smallest_curl": 3}
f4881efc195f59a9 1 {"width": 210, "height": 297, "root": [14, 114], "blocked": [{"rect": [0, 230, 100, 35]}, {"rect": [107, 230, 110, 35]}]}
e35ef83058a3bcd3 1 {"width": 210, "height": 297, "root": [10, 148], "blocked": [{"rect": [14.5, 0, 200, 297]}], "smallest_curl": 2}
5827436802b6fa66 1 {"width": 210, "height": 297, "root": [10, 148], "blocked": [{"rect": [14.5, 0, 200, 297]}], "smallest_curl": 2, "runners": true}
e5ac8f8ce485688e 4 {"width": 210, "height": 297, "root": [190, 280], "blocked": [{"rect": [16, 16, 150, 90]}, {"rect": [16, 135, 178, 110]}], "runners": true}
3c7c5634c32c91d4 1 {"width": 100, "height": 120, "root": [15, 60], "blocked": [{"rect": [24.5, 24.5, 51, 71]}], "gap": 4, "largest_curl": 10, "runners": true}
090f99979a95bf6e 3 {"width": 100, "height": 120, "root": [14, 106], "blocked": [], "gap": 3, "smallest_curl": 4, "largest_curl": 8, "runners": true}
3674c6093cf976aa 1 {"width": 92.8, "height": 68.5, "root": [3.9, 34.2], "border": 0.8, "text_gap": 2.8, "gap": 1.8, "curl_gap": 0.6, "smallest_curl": 5, "largest_curl": 17.5, "stem_width": 1.5, "leaf_length": 22.3, "runners": true, "blocked": [{"rect": [9.7, 7, 29.8, 45.9]}, {"rect": [48.9, 7, 29.8, 45.9]}]}
8374fe83c925636d 1 {"width": 210, "height": 297, "root": [14, 283], "blocked": [{"rect": [60, 90, 90, 100]}], "smallest_curl": 3, "leaf_length": 4, "curl_gap": 12, "runners": true}
PAGES
