#!/bin/sh
# Builds the library, and runs its C++ tests, the office's report and README.md's examples.
set -eu

make --silent --always-make dist/library_test dist/refusal_test dist/large_test dist/office
dist/library_test
dist/refusal_test
dist/large_test

dist/office > dist/office.txt
diff -u hosts/cpp/office.expected dist/office.txt

# Prints README.md's blocks of one language, from its first example on.
blocks() {
  sed -n '/^## Call it$/,$p' README.md | sed -n '/^```'"$1"'$/,/^```$/p' | grep -v '^```'
}

# The later examples go at the end of the first one's main, so its closing brace moves after them.
{ blocks cpp | grep -vx '}'; echo '}'; } > dist/example.cpp
g++ -std=c++20 -iquote hosts/cpp -iquote dist/c dist/example.cpp dist/*.o dist/c/libnightnoise.a \
  -pthread -o dist/example
dist/example > dist/example.txt
blocks text | diff -u - dist/example.txt
