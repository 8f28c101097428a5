#!/bin/sh
# Checks that the built program, $PROGRAM, prints and draws all the stamps, in well-formed SVG, for
# every number and size of pieces, up to the largest.
set -eu

# Counts the stamps in a picture that have one of these designs.
count() { grep -cE "^<use xlink:href=\"#($2)\" x=" "$1" || true; }

expect_equal() {
  [ "$2" = "$3" ] || { echo "$1: expected $3, but got $2"; exit 1; }
}

for pieces in 2 3 4; do
  for size in $(seq 4 16); do
    stamps=$((pieces * size))
    for stars in '' --stars; do
      "$PROGRAM" --pieces "$pieces" --size "$size" $stars --seed 1 --out pictures > printed
      name="pictures/${pieces}x$size${stars:+-stars}-1"
      expect_equal "$name, printed" "$(tr -cd '#*' < printed | wc -c | tr -d ' ')" "$stamps"
      expect_equal "$name, puzzle" "$(count "$name-puzzle.svg" 'ship|star')" "$stamps"
      expect_equal "$name, key" "$(count "$name-key.svg" 'ship|star')" $((2 * stamps))
      if [ -n "$stars" ]; then
        expect_equal "$name, stars" "$(count "$name-puzzle.svg" star)" "$pieces"
      fi
    done
  done
done

# The largest column has the largest sheet twice.
"$PROGRAM" --pieces 4 --size 16 --seed 1 --count 2 --record used --out pictures > printed
expect_equal "the largest column" "$(count pictures/4x16-2-column.svg 'ship|star|blank')" 128
"$PROGRAM" --stars --seed 1 --count 2 --record used --out pictures > printed

# Each of the largest face-up puzzles forbids flips in its picture and its column.
"$PROGRAM" --pieces 4 --size 16 --face-up --seed 0 --count 2 --out face-up > printed
expect_equal "face-up pages" "$(grep -l 'but not flipped over' face-up/* | wc -l | tr -d ' ')" 4
expect_equal "face-up keys with a flip" "$(cat face-up/*-key.svg | grep -c flip || true)" 0

# A browser shows nothing of an SVG file that isn't well-formed XML.
python3 -c 'import sys, xml.dom.minidom as dom; [dom.parse(f) for f in sys.argv[1:]]' pictures/*.svg
