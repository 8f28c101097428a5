#!/bin/sh
# Checks that the built program, $PROGRAM, still makes the puzzles that these sheet numbers have
# always made. Records have only numbers, so a change here would make every one of them wrong.
set -eu

for stars in '' --stars; do
  for pieces in 2 3 4; do
    for size in $(seq 4 16); do
      "$PROGRAM" --pieces "$pieces" --size "$size" $stars --seed 1 --answer
    done
  done

  for seed in $(seq 0 99) 18446744073709551615; do
    "$PROGRAM" $stars --seed "$seed" --answer
  done
done > numbered

# Only the rows of stamps are indented.
sum=$(grep '^  ' numbered | cksum)
[ "$sum" = "3865068121 41514" ] || { echo "a sheet number makes a different puzzle: $sum"; exit 1; }
