#!/bin/sh
# Builds the library, and runs its C++ tests.
set -eu

make --silent --always-make dist/library_test
dist/library_test
