#!/bin/sh
# Runs the full-size tests, including the whole line in pieces, which together take over a minute.
# The gate doesn't run this, so run it from the project's folder before you finish a change.
set -eu

out=dist/slow
hosts/c/build.sh $out full_size
$out/full_size pieces
