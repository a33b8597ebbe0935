#!/bin/sh
# `must not panic` assumes that a caller meets each `require`, `where` and parameter's range, so a
# public one is a way to panic that no proof reports. This lists them, and fails if they aren't the
# ones in README.md.
set -eu

# Prints each public name in the module that has a contract. A declaration's later lines are
# indented or close it. A ranged type of this package's is listed itself, since it has a `where`.
contracts_of() {
  stet doc "$1" -v | awk '
    { sub(/\/\/.*/, "") }
    /^[^ }]/ { name = "" }
    /^pub / && !/^pub (spec|proof) / {
      name = $0
      sub(/^pub (inline |unique )*/, "", name)
      match(name, /^[a-z]+ [A-Za-z0-9_.]+/)
      name = substr(name, 1, RLENGTH)
    }
    name != "" && (/ (require|where) / || (name ~ /^fn / && /: (Size|LaneCount)[,) ]/)) {
      print name
      name = ""
    }'
}

expect_contracts() {
  found=$(contracts_of "$1")
  if [ "$found" != "$2" ]; then
    printf 'The names in %s that can panic should be:\n%s\n\nBut they are:\n%s\n' "$1" "$2" "$found"
    exit 1
  fi
}

# The search reads text, so first see that it finds a contract however it's written.
sample=$(mktemp -d)
trap 'rm -r "$sample"' EXIT
cat > "$sample/sample.stet" <<'END'
pub data Tall {
  n: Int,  // A comment keeps this on its own line.
}
  where n > 0

pub data InField {
  n: Int where it > 0,  // So does this one.
}

pub type Hidden { pub n: Int, limit: Int } where n <= limit

// This is where a comment could be mistaken for a contract.
pub fn free(n: Int) -> Size { 0 }

pub fn ranged(n: Size) -> Int { n }

pub inline fn required(n: Int) -> Int {
  require n > 0

  n
}
END

expect_contracts "$sample/sample.stet" 'data Tall
data InField
type Hidden
fn ranged
fn required'

expect_contracts vecnote.stet 'data Field
type LaneCount
fn Layout.field'
