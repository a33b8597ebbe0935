#!/bin/sh
# `must not panic` assumes that a caller meets each `require` and `where`, so a public one is a way
# to panic that no proof reports. This lists them, and fails if they aren't the ones in README.md.
set -eu

expected='data Field
type LaneCount
fn Layout.field'

# The first edit drops the comments, and the second prints the name of whatever has a contract.
found=$(stet doc vecnote.stet | sed -E -n \
  -e 's|//.*||' \
  -e 's/^pub ([a-z]+ [A-Za-z0-9_.]+).* (require|where) .*/\1/p')

if [ "$found" != "$expected" ]; then
  printf 'The public names that can panic should be:\n%s\n\nBut they are:\n%s\n' "$expected" "$found"
  exit 1
fi
