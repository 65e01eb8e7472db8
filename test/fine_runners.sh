#!/bin/sh
# Whatever the sizes, runners should add only a few seconds to an A4 page. This tries small curls on
# each kind of layout, with gaps and leaves that leave few pockets or a great many. The limit is on
# processor time, and allows for a slow machine.
set -eu
ulimit -t 20

lines=$(for top in 14 26 38 50 62 74 86 98 110 122; do printf '{"rect": [13, %s, 150, 4]},' $top; done)
for blocks in '' '{"rect": [13.5, 150, 250, 90]}' "${lines%,}"; do
  for sizes in \
    '"smallest_curl": 3, "leaf_length": 4, "curl_gap": 20' \
    '"smallest_curl": 4, "leaves": [], "curl_gap": 12' \
    '"smallest_curl": 4, "largest_curl": 12, "gap": 3'
  do
    members="\"blocked\": [$blocks], $sizes"
    echo "{\"width\": 210, \"height\": 297, \"root\": [190, 280], \"runners\": true, $members}" > page.json
    "$PROGRAM" page.json --outline outline.svg --color color.svg || { echo "failed or too slow: $members"; exit 1; }
  done
done
