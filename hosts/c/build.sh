#!/bin/sh
# Builds the library into a folder, without its proofs, and compiles C programs against it there.
# Scripts run side by side, so each gives a folder of its own. Run this from the project's folder:
#
#     hosts/c/build.sh dist/mine bends full_size
set -eu

out=$1
shift
stet build --lib c pipebend.stet -o "$out"
for program in "$@"; do
  cc -O2 -Wall -Wextra -iquote "$out" "hosts/c/$program.c" "$out/pipebend_rt.c" "$out/libpipebend.a" \
    -pthread -lm -o "$out/$program"
done
