#!/bin/sh
# Builds the library for C++, and runs the C++ tests, the demo and README.md's examples on it. It
# runs in the package's folder.
set -eu

stet build --lib c lutbake.stet -o dist/c
cc -O2 -c dist/c/lutbake_rt.c -o dist/c/lutbake_rt.o
cc -O2 -c dist/c/lutbake_try.c -o dist/c/lutbake_try.o

# Builds dist/$1 from the files that follow, which are compiled side by side.
build() {
  program=dist/$1 objects= jobs=
  shift
  for source in "$@"; do
    object=$program-$(basename "$source" .cpp).o
    c++ -std=c++17 -O2 -Wall -Wextra -Werror -Ihosts/cpp -isystem dist/c -c "$source" -o "$object" &
    objects="$objects $object" jobs="$jobs $!"
  done
  for job in $jobs; do wait "$job"; done
  c++ $objects dist/c/lutbake_rt.o dist/c/lutbake_try.o dist/c/liblutbake.a -pthread -o "$program"
}

compiles() {
  c++ -std=c++17 -fsyntax-only -Ihosts/cpp -isystem dist/c -x c++ - <<END
#include "lutbake.hpp"
void caller(const lutbake::Table &table, float *pixels) { $1; }
END
}

# Takes a statement in two halves, which has to compile just if there's a layout between them.
# The tests' `are_enough` covers more ways of calling, by templates. This relies on none, and has
# the compiler refuse a tool's own words, with nothing included but lutbake.hpp.
needs_layout() {
  compiles "$1, lutbake::Layout::rgba$2"
  if compiles "$1$2" 2>/dev/null; then
    echo "hosts.sh: failed: this compiles with no layout: $1$2" >&2
    exit 1
  fi
}

needs_layout 'table.apply(pixels, 12' ')'
needs_layout 'lutbake::Frame frame = {pixels, 12' '}'

build tests hosts/cpp/tests/*.cpp
dist/tests

build demo hosts/cpp/demo.cpp
dist/demo

# Prints block number $2 of those in README.md that are marked as $1.
readme_block() {
  awk -v mark="\`\`\`$1" -v wanted="$2" '
    $0 == "```" { is_inside = 0 }
    is_inside { print }
    $0 == mark { is_inside = ++count == wanted }' README.md
}

# Each example is a whole program, and has to print just what README.md shows after it.
for number in $(seq "$(grep -c '^```cpp$' README.md)"); do
  readme_block cpp "$number" > dist/example.cpp
  build example dist/example.cpp
  dist/example > dist/example.txt
  readme_block text "$number" | diff - dist/example.txt
done
