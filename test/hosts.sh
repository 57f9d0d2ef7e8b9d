#!/bin/sh
# Builds the library for C++, and runs the tests that call it. It runs in the package's folder.
set -eu

stet build --lib c planflat.stet -o dist/c
cc -O2 -c dist/c/planflat_try.c -o dist/c/planflat_try.o

compile() {
  c++ -std=c++17 -O2 -Wall -Wextra -Werror -Idist/c "hosts/cpp/$1.cpp" \
    dist/c/planflat_try.o dist/c/libplanflat.a -pthread -o "dist/$1"
}

compile planflat_test
dist/planflat_test

compile flatten
hosts/cpp/flatten_test.sh dist/flatten
