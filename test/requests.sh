#!/bin/sh
# Repeats removal requests 400 million times, under a limit on memory.
set -eu
folder=$(mktemp -d)
trap 'rm -rf "$folder"' EXIT

stet build bench/requests.stet -o "$folder/requests"
"$folder/requests"
