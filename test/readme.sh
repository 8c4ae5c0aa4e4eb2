#!/bin/sh
# Adds the package to a new program, as a user would, and releases README.md's examples.
set -eu

. test/support/user_project.sh
enter_user_project tool

# Takes the example's number, and what it should print.
try_example() {
  awk -v wanted="$1" '/^```/ { inside = /stet/ && ++seen == wanted; next } inside' \
    "$package/README.md" > src/main.stet
  stet release
  test "$(out/main)" = "$2"
}

try_example 1 "tea
cocoa = coffee"

try_example 2 "Bancha, safe: true
Assam and Ceylon tie for 1
Ceylon passed over Assam by tie-breaker 1"

try_example 3 "tea beats coffee by 6 to 4"
