#!/bin/sh
# With runners, an A4 page should take about three seconds at most. The limit is on processor time,
# and allows for a slow machine.
set -eu

# A book page, rooms beyond narrow margins, a root at a crossing, and slots that are barely wide enough.
quarters='{"rect": [0, 0, 100, 145]}, {"rect": [110, 0, 100, 145]}, {"rect": [0, 155, 100, 145]}, {"rect": [110, 155, 100, 145]}'
slots='{"rect": [60, 0, 150, 60]}, {"rect": [60, 69.1, 150, 60]}, {"rect": [60, 138.2, 150, 60]}, {"rect": [60, 207.3, 150, 90]}'

# Small curls make the search fine, and a wide curl_gap leaves it many pockets.
middle='"blocked": [{"rect": [60, 90, 90, 100]}]'
for members in \
  '"root": [190, 280], "blocked": [{"rect": [18, 20, 147, 220]}]' \
  '"root": [190, 280], "blocked": [{"rect": [16, 16, 150, 90]}, {"rect": [16, 135, 178, 110]}]' \
  '"root": [105, 150], "blocked": ['"$quarters"']' \
  '"root": [14, 283], "blocked": ['"$slots"'], "gap": 4' \
  '"root": [14, 283], '"$middle"', "smallest_curl": 3, "leaf_length": 4, "curl_gap": 6' \
  '"root": [14, 283], '"$middle"', "smallest_curl": 3, "leaf_length": 4, "curl_gap": 12'
do
  echo "{\"width\": 210, \"height\": 297, \"runners\": true, $members}" > page.json
  (ulimit -t 9; "$PROGRAM" page.json --outline outline.svg --color color.svg) || { echo "failed or too slow: $members"; exit 1; }
done

# An A3 page should take under ten seconds.
cat > page.json <<'PAGE'
{"width": 297, "height": 420, "root": [148, 406], "blocked": [{"rect": [90, 120, 120, 150]}],
 "smallest_curl": 3, "leaf_length": 4, "curl_gap": 8, "runners": true}
PAGE
(ulimit -t 20; "$PROGRAM" page.json --outline outline.svg --color color.svg) || { echo 'A3 failed or was too slow'; exit 1; }
