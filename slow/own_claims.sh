#!/bin/sh
# Proves a user's own claim on a function that also asks for a final order, which takes over a
# minute. Run it from the package's folder.
set -eu

sh test/own_claims.sh 'table.final_order([:average, :casting([items])]).shortlist(1).seated.size'
