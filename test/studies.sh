#!/bin/sh
# The two studies of a corroded instrument print just what's saved beside them. They step through
# 1.7 billion bits, so they're optimized, and run side by side.
set -eu

work=$(mktemp -d)
trap 'wait; rm -rf "$work"' EXIT

check() {
  stet build "bench/$1.stet" -o "$work/$1"
  "$work/$1" > "$work/$1.txt"
  diff "bench/$1.txt" "$work/$1.txt"
}

check busy &
check sail
wait $!
