#!/bin/sh
# Runs the full-size tests, including the whole line in pieces, which together take over a minute.
# The gate doesn't run this, so run it from the project's folder before you finish a change.
set -eu

out=dist/slow
stet build --lib c pipebend.stet -o $out
cc -O2 -Wall -Wextra -iquote $out hosts/c/full_size.c $out/pipebend_rt.c $out/libpipebend.a \
  -pthread -lm -o $out/full_size
$out/full_size pieces
