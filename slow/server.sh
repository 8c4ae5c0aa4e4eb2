#!/bin/sh
# Keeps tables in a server's store, which refuses any value that wouldn't read back the same.
# Its first build of the server library takes over a minute. Run this from the package's folder.
set -eu

. test/support/user_project.sh
enter_user_project server

cp "$package/slow/server/main.stet" "$package/slow/server/main.tests" src
stet test
