#!/bin/sh
# Adds the package to a new program, as a user would, and releases README.md's example.
set -eu

package=$PWD
user=$(mktemp -d)
trap 'rm -rf "$user"' EXIT
cd "$user"

stet new . tool empty > /dev/null
stet add "$package" me/consensus > /dev/null
sed -n '/^```stet$/,/^```$/p' "$package/README.md" | grep -v '^```' > src/main.stet
stet release

test "$(out/main)" = "tea
cocoa = coffee"
