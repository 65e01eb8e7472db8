#!/bin/sh
# Runs the built program, $PROGRAM, on each example page. It starts in an empty folder.
set -eu

for page in "$(dirname "$0")"/../examples/*.json; do
  "$PROGRAM" "$page" --outline outline.svg --color color.svg
  for picture in outline.svg color.svg; do
    [ "$(grep -c '<path' $picture)" -gt 20 ] || { echo "$page: $picture is nearly empty"; exit 1; }
    [ "$(tail -n 1 $picture)" = '</svg>' ] || { echo "$page: $picture is cut short"; exit 1; }
  done
done

"$PROGRAM" --help | grep -q usage
