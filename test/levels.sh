#!/bin/sh
# Empties worlds of a million entities, and one world 100,000 times, under limits on memory.
set -eu
folder=$(mktemp -d)
trap 'rm -rf "$folder"' EXIT

stet build bench/levels.stet -o "$folder/levels"
"$folder/levels"
