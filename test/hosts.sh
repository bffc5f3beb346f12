#!/bin/sh
# Builds the library for C++, and runs the C++ tests and the demo on it. It runs in the package's folder.
set -eu

stet build --lib c lutbake.stet -o dist/c
cc -O2 -c dist/c/lutbake_rt.c -o dist/c/lutbake_rt.o
cc -O2 -c dist/c/lutbake_try.c -o dist/c/lutbake_try.o

build() {
  c++ -std=c++17 -O2 -Wall -Wextra -Werror -isystem dist/c "hosts/cpp/$1.cpp" \
    dist/c/lutbake_rt.o dist/c/lutbake_try.o dist/c/liblutbake.a -pthread -o "dist/$1"
}

build tests
dist/tests

build demo
dist/demo
