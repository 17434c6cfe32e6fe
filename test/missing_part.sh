#!/bin/sh
# A program that builds a position has to give every part, since a default would quietly replace
# what the loan had. This leaves each part out of nightly.stet in turn, and none may compile.
# That program passes only if its parts make up the whole position, so a new one belongs there too.
# The patterns below depend on its layout, as the comment at its top explains.
set -eu

mkdir -p tmp
work=$(mktemp -d tmp/missing_part.XXXXXX)
trap 'rm -rf "$work"' EXIT

status=0
columns=$(sed -n '/^data Row {$/,/^}$/s/^ *\([a-z_]*\): .*/\1/p' test/nightly.stet)
for column in ${columns:?}; do
  part=$(sed -n "s/^ *\([a-z_]*\): row\.$column,\$/\1/p" test/nightly.stet)
  sed "/: row\.$column,\$/d" test/nightly.stet > "$work/main.stet"
  if stet check "$work/main.stet" > "$work/said" 2>&1 \
    || ! grep -q "missing-field: .* is missing \`$part\`" "$work/said"; then
    echo "Leaving out $column wasn't refused as a missing field:"
    cat "$work/said"
    status=1
  fi
done

exit $status
