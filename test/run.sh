#!/bin/sh
# Plays the built game, $PROGRAM, in an empty folder.
set -e

yes next | "$PROGRAM" --seed 7 > first
yes next | "$PROGRAM" --seed 7 > second
cmp first second
grep -q 'week 20 of 20' first
