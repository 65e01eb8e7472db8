#!/bin/sh
# Fills the margins of an A0 sheet with curls of the usual size.
set -eu

cat > poster.json <<'PAGE'
{"width": 841, "height": 1189, "root": [15, 1174], "blocked": [{"rect": [150, 150, 540, 800]}]}
PAGE
"$PROGRAM" poster.json --outline outline.svg --color color.svg

# The vine has to reach the corner that's farthest from its root.
grep -Eq "d='M8[012][0-9]\.[0-9]+,[1-3][0-9]\." outline.svg || { echo 'the far corner is bare'; exit 1; }
[ "$(grep -c '<path' outline.svg)" = "$(grep -c '<path' color.svg)" ] || { echo 'the pictures differ'; exit 1; }
