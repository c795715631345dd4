#!/bin/sh
# Reuses one number 20 million times, which is too many for a plain test.
set -eu
folder=$(mktemp -d)
trap 'rm -rf "$folder"' EXIT

stet build bench/churn.stet -o "$folder/churn"
"$folder/churn"
