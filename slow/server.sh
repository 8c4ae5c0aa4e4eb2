#!/bin/sh
# Keeps tables in a server's store, which refuses any value that wouldn't read back the same.
# Its first build of the server library takes over a minute. Run this from the package's folder.
set -eu

. test/support/user_project.sh
enter_user_project server

# These only build in a user's project, so they end in .in, which the package's own checks skip.
cp "$package/slow/server/main.stet.in" src/main.stet
cp "$package/slow/server/main.tests.in" src/main.tests
stet test
