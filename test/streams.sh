#!/bin/sh
# Either picture can go to a pipe, a device or a link, and is the same as in a plain file.
set -eu

echo '{"width": 70, "height": 60, "root": [12, 48], "blocked": []}' > page.json
"$PROGRAM" page.json --outline outline.svg --color color.svg

for names in "outline color" "color outline"; do
  set -- $names
  "$PROGRAM" page.json --$1 /dev/stdout --$2 piped_$1 | cmp - $1.svg
  cmp piped_$1 $2.svg

  "$PROGRAM" page.json --$1 /dev/stdout --$2 /dev/null > redirected
  cmp redirected $1.svg

  mkfifo fifo_$1
  timeout 60 cat fifo_$1 > from_fifo &
  "$PROGRAM" page.json --$1 fifo_$1 --$2 /dev/null
  wait $!
  cmp from_fifo $1.svg

  ln -s target_$1 link_$1
  "$PROGRAM" page.json --$1 link_$1 --$2 /dev/null
  [ -L link_$1 ] || { echo "the link for --$1 was replaced"; exit 1; }
  cmp target_$1 $1.svg
done
