#!/bin/sh
# The page file isn't overwritten through a link, whichever picture is sent there.
set -eu

echo '{"width": 70, "height": 60, "root": [12, 48], "blocked": []}' > page.json
cp page.json before.json
ln -s page.json soft
ln page.json hard
ln -s . here

for name in soft hard here/page.json; do
  for outputs in "--outline $name --color c.svg" "--outline o.svg --color $name"; do
    status=0
    "$PROGRAM" page.json $outputs 2> message || status=$?
    [ $status = 2 ] && grep -q 'would overwrite the page file' message || { echo "$outputs wasn't refused"; exit 1; }
    cmp page.json before.json
  done
done
