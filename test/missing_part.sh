#!/bin/sh
# A program that builds a leg from only its carry and what's waiting mustn't compile.
set -eu

mkdir -p tmp
work=$(mktemp -d tmp/missing_part.XXXXXX)
trap 'rm -rf "$work"' EXIT

sed '/month_to_date: row\./d' test/nightly.stet > "$work/main.stet"
if stet check "$work/main.stet" > "$work/said" 2>&1 \
  || ! grep -q 'missing-field: .* is missing `month_to_date`' "$work/said"; then
  echo "Leaving out the month to date wasn't refused as a missing field:"
  cat "$work/said"
  exit 1
fi
