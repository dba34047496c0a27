#!/bin/sh
# Builds the library, and runs its C++ tests and the office's report.
set -eu

make --silent --always-make dist/library_test dist/refusal_test dist/large_test dist/office
dist/library_test
dist/refusal_test
dist/large_test

dist/office > dist/office.txt
diff -u hosts/cpp/office.expected dist/office.txt
