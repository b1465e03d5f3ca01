#!/bin/bash
# Releases programs that add the package, each in a new project, and checks what they print. A
# user's release proves the package's claims again, assumes less, and has no proofs/found/, so the
# gate can pass while this fails. Each takes over a minute.
set -eu
package=$(cd "$(dirname "$0")/.." && pwd)
work=$(mktemp -d)
trap 'rm -rf "$work"' EXIT

# Takes a name and what the program should print, and reads its source from standard input.
release() (
  source=$(cat)
  stet new "$work/$1" tool empty > /dev/null
  cd "$work/$1"
  stet add "$package" local/chartable > log 2>&1 || { cat log; exit 1; }
  echo "$source" > src/main.stet
  stet release --fresh > log 2>&1 || { cat log; echo "$1: not released"; exit 1; }
  printed=$(out/main)
  [ "$printed" = "$2" ] || { echo "$1: printed $printed, and not $2"; exit 1; }
  echo "$1: released, and printed $printed"
)

readme_example() {
  awk -v wanted="$1" '/^```/ { inside = /stet/ && ++count == wanted; next } inside' \
    "$package/README.md"
}

readme_example 1 | release example_1 "2 -32"
