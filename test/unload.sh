#!/bin/sh
# Times joins after a level of a million entities is unloaded, before or after the next is loaded.
set -eu
folder=$(mktemp -d)
trap 'rm -rf "$folder"' EXIT

stet build bench/unload.stet -o "$folder/unload"
"$folder/unload"
