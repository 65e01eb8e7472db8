#!/bin/sh
# An A4 page should take about two seconds at most, even if no try could fill it. The limit is on
# processor time, and allows for a slow machine.
set -eu
ulimit -t 6

# A wall, a channel that's too long for a stem, and a gap that's too wide to leave nothing bare.
channel='"blocked": [{"rect": [0, 230, 100, 35]}, {"rect": [107, 230, 110, 35]}]'
for members in \
  '"blocked": [{"rect": [104, 0, 1, 297]}]' \
  "$channel" \
  "$channel"', "gap": 4, "largest_curl": 16' \
  '"blocked": [], "gap": 15, "largest_curl": 60'
do
  echo "{\"width\": 210, \"height\": 297, \"root\": [14, 114], $members}" > page.json
  "$PROGRAM" page.json --outline outline.svg --color color.svg || { echo "failed or too slow: $members"; exit 1; }
done
