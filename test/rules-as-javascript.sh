#!/bin/sh
# The proofs and the plain tests are about native code, but the crew runs the page's JavaScript, and
# the two have differed before. This runs the rules' tests on the JavaScript.
set -e
report=$(stet test --js site/src/rules 2>&1) || { echo "$report"; exit 1; }
echo "$report"

# A test that can't run as JavaScript is left out without failing, so make sure that none was.
echo "$report" | grep -qx 'test: passed\.'
