#!/bin/sh
# The page file isn't overwritten through a link, whichever picture is sent there.
set -eu

echo '{"width": 70, "height": 60, "root": [12, 48], "blocked": []}' > page.json
cp page.json before.json
ln -s page.json soft
ln page.json hard
ln -s . here

for name in soft hard here/page.json; do
  for outputs in "--outline $name --color c.svg" "--outline o.svg --color $name"; do
    status=0
    "$PROGRAM" page.json $outputs 2> message || status=$?
    [ $status = 2 ] && grep -q 'would overwrite the page file' message || { echo "$outputs wasn't refused"; exit 1; }
    cmp page.json before.json
  done
done

# However one new file is named twice, the run is refused, makes no file and keeps the links.
ln -s new to_new
ln -s to_new to_link
before=$(ls -AF)
for outline in new here/new "$PWD/new" to_new to_link; do
  for color in new here/new "$PWD/new" to_new to_link; do
    status=0
    "$PROGRAM" page.json --outline "$outline" --color "$color" 2> message || status=$?
    [ $status = 2 ] && grep -q 'the same file' message || { echo "$outline and $color weren't refused"; exit 1; }
    [ "$(ls -AF)" = "$before" ] || { echo "$outline and $color changed the folder"; exit 1; }
  done
done
