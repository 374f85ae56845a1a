#!/bin/sh
# Builds the library for C, and runs it from there. This starts in the project's folder.
set -eu

out=dist/hosts
hosts/c/build.sh $out bends full_size

# Takes an exit status and the arguments for bends, and reads what it should print.
expect() {
  wanted=$1 status=0
  shift
  $out/bends "$@" </dev/null >$out/printed.txt 2>&1 || status=$?
  diff - $out/printed.txt
  [ "$status" = "$wanted" ] || { echo "bends $* exited with $status, not $wanted"; exit 1; }
}

# The header only gives this if nothing recurses, which freeing a type that holds itself would.
grep -q '^// compare .* bytes of stack' $out/pipebend.h || { echo "compare has no stack size"; exit 1; }

# The sample's sag has a true curvature of 0.3 / 12^2 = 2.08e-03, at 100.
expect 0 samples/before.txt samples/after.txt 0.0015 10 <<END
      0.00 to       4.50  unknown
      4.50 to      93.60  acceptable  largest change +1.30e-03 at 93.60
     93.60 to     106.70  FLAGGED     largest change +2.21e-03 at 99.90
    106.70 to     195.90  acceptable  largest change +1.20e-03 at 106.70
    195.90 to     248.20  unknown
    248.20 to     292.30  acceptable  largest change -6.65e-04 at 277.00
    292.30 to     299.60  unknown
END

# A lower limit flags its shoulders too, and they're joined to it.
expect 0 samples/before.txt samples/after.txt 0.001 10 0 10 <<END
      0.00 to       4.50  unknown
      4.50 to      52.10  acceptable  largest change +2.60e-04 at 48.80
     52.10 to      59.50  unknown
     59.50 to      74.10  acceptable  largest change -7.44e-04 at 74.10
     74.10 to     125.10  FLAGGED     largest change +2.21e-03 at 99.90
    125.10 to     130.30  unknown
    130.30 to     159.60  acceptable  largest change -7.09e-04 at 130.30
    159.60 to     164.60  unknown
    164.60 to     195.90  acceptable  largest change -3.38e-04 at 164.60
    195.90 to     248.20  unknown
    248.20 to     292.30  acceptable  largest change -6.65e-04 at 277.00
    292.30 to     299.60  unknown
END

expect 0 samples/before.txt samples/after.txt 0.0015 1 <<END
      0.00 to     299.60  unknown
END

printf '0 1 0.1\n1 1 0.1\n2 1 0.1\n3 1 0.1\n' >$out/level.txt
expect 0 $out/level.txt $out/level.txt 0.0015 10 <<END
      0.00 to       1.00  unknown
      1.00 to       2.00  acceptable  largest change +0.00e+00 at 1.00
      2.00 to       3.00  unknown
END

printf '0 1 0.1\n2 1 0.1\n1 1 0.1\n3 1 0.1\n' >$out/bad.txt
expect 1 $out/level.txt $out/bad.txt 0.0015 10 <<END
the later survey can't be used: point 3 isn't farther along than point 2
END

expect 1 /dev/null $out/level.txt 0.0015 10 <<END
the earlier survey can't be used: it has fewer than 4 points
END

printf '0 1 0.1\n2 1\n' >$out/bad.txt
expect 1 $out/bad.txt $out/level.txt 0.0015 10 <<END
$out/bad.txt:2: expected a distance, a height and an error
END

# These are stations as American crews write them, with a height and no error.
printf '0+00 100.0\n1+00 99.0\n2+00 99.0\n3+00 100.0\n' >$out/bad.txt
expect 1 $out/level.txt $out/bad.txt 0.0015 10 <<END
$out/bad.txt:1: expected a distance, a height and an error
END

# A line has to be three separate numbers, whatever joins two of them or cuts it short.
for joint in + - . , e x '\0' '\0 '; do
  for line in "1.0${joint}1 0.1" "1 1.0${joint}1" "1 1 0.1${joint}z" "${joint}z 1 0.1"; do
    printf "0 1 0.1\n$line\n2 1 0.1\n3 1 0.1\n4 1 0.1\n" >$out/bad.txt
    expect 1 $out/level.txt $out/bad.txt 0.0015 10 <<END
$out/bad.txt:2: expected a distance, a height and an error
END
  done
done

# Any blanks may separate them, and the last line needs no ending.
printf ' # Notes\r\n\r\n0\t1\t.1\r\n  1  +1  1e-1  \n2 1 0.1\n3 1 0.1' >$out/loose.txt
expect 0 $out/level.txt $out/loose.txt 0.0015 10 <<END
      0.00 to       1.00  unknown
      1.00 to       2.00  acceptable  largest change +0.00e+00 at 1.00
      2.00 to       3.00  unknown
END

# Prints a level line's marks, 3 apart up to 900, with noise from a seed. One may be 0.025 lower.
noisy() {
  awk -v s="$1" -v low="${2:--1}" 'BEGIN {
    for (x = 0; x <= 900; x += 3) {
      s = s * 16807 % 2147483647
      print x, (s % 11 - 5 - (x == low ? 25 : 0)) / 1000, 0.003
    }
  }'
}

noisy 1 >$out/earlier.txt
noisy 2 399 >$out/later.txt
for no_pieces in '' 0; do
  expect 0 $out/earlier.txt $out/later.txt 0.0015 10 $no_pieces <<END
      0.00 to       3.00  unknown
      3.00 to     393.00  acceptable  largest change -1.99e-12 at 324.00
    393.00 to     405.00  unknown
    405.00 to     897.00  acceptable  largest change -1.30e-12 at 516.00
    897.00 to     900.00  unknown
    399.00  unexplained  miss -2.40e-02
END
done

expect 0 $out/earlier.txt $out/later.txt 0.0015 10 100 <<END
      0.00 to       3.00  unknown
      3.00 to     393.00  acceptable  largest change -1.55e-05 at 375.00
    393.00 to     405.00  unknown
    405.00 to     897.00  acceptable  largest change +5.95e-07 at 405.00
    897.00 to     900.00  unknown
    399.00  unexplained  miss -2.36e-02
END

for length in 29.9 -100 nan inf; do
  expect 1 $out/earlier.txt $out/later.txt 0.0015 10 "$length" <<END
the piece length has to be zero, or finite and at least three times the limit on the distance between points
END
done

expect 1 $out/earlier.txt $out/later.txt 0.0015 10 100m <<END
100m isn't a number
END

# The first 300 of that line, with new sags at 60 and 120.
noisy 1 | head -n 101 >$out/earlier.txt
noisy 2 | head -n 101 | awk '{
  printf "%s %.17g %s\n", $1, $2 - 0.108 * (exp(-($1 - 60)^2 / 72) + exp(-($1 - 120)^2 / 72)), $3
}' >$out/later.txt

for no_joining in '' 0; do
  expect 0 $out/earlier.txt $out/later.txt 0.0015 10 0 $no_joining <<END
      0.00 to       9.00  unknown
      9.00 to      48.00  acceptable  largest change -1.28e-03 at 48.00
     48.00 to      54.00  FLAGGED     largest change -1.65e-03 at 51.00
     54.00 to      57.00  acceptable  largest change +1.36e-03 at 57.00
     57.00 to      66.00  FLAGGED     largest change +3.19e-03 at 60.00
     66.00 to      69.00  acceptable  largest change -1.20e-03 at 69.00
     69.00 to      75.00  FLAGGED     largest change -1.60e-03 at 72.00
     75.00 to     114.00  acceptable  largest change -1.23e-03 at 108.00
    114.00 to     123.00  FLAGGED     largest change +3.24e-03 at 120.00
    123.00 to     126.00  acceptable  largest change +7.93e-04 at 123.00
    126.00 to     132.00  unknown
    132.00 to     276.00  acceptable  largest change -1.11e-03 at 132.00
    276.00 to     282.00  unknown
    282.00 to     297.00  acceptable  largest change +5.57e-04 at 282.00
    297.00 to     300.00  unknown
END
done

expect 0 $out/earlier.txt $out/later.txt 0.0015 10 0 3 <<END
      0.00 to       9.00  unknown
      9.00 to      48.00  acceptable  largest change -1.28e-03 at 48.00
     48.00 to      75.00  FLAGGED     largest change +3.19e-03 at 60.00
     75.00 to     114.00  acceptable  largest change -1.23e-03 at 108.00
    114.00 to     123.00  FLAGGED     largest change +3.24e-03 at 120.00
    123.00 to     126.00  acceptable  largest change +7.93e-04 at 123.00
    126.00 to     132.00  unknown
    132.00 to     276.00  acceptable  largest change -1.11e-03 at 132.00
    276.00 to     282.00  unknown
    282.00 to     297.00  acceptable  largest change +5.57e-04 at 282.00
    297.00 to     300.00  unknown
END

expect 0 $out/earlier.txt $out/later.txt 0.0015 10 0 39 <<END
      0.00 to       9.00  unknown
      9.00 to      48.00  acceptable  largest change -1.28e-03 at 48.00
     48.00 to     123.00  FLAGGED     largest change +3.24e-03 at 120.00
    123.00 to     126.00  acceptable  largest change +7.93e-04 at 123.00
    126.00 to     132.00  unknown
    132.00 to     276.00  acceptable  largest change -1.11e-03 at 132.00
    276.00 to     282.00  unknown
    282.00 to     297.00  acceptable  largest change +5.57e-04 at 282.00
    297.00 to     300.00  unknown
END

for distance in -1 nan inf; do
  expect 1 $out/earlier.txt $out/later.txt 0.0015 10 0 "$distance" <<END
the joining distance has to be finite, and not negative
END
done

expect 1 $out/earlier.txt $out/later.txt 0.0015 10 29.9 -1 <<END
the piece length has to be zero, or finite and at least three times the limit on the distance between points
END

expect 1 $out/earlier.txt $out/later.txt 0.0015 10 0 3m <<END
3m isn't a number
END

expect 1 $out/earlier.txt $out/later.txt 0.0015 10 100 1 1 <<END
usage: bends BEFORE AFTER MAX_CHANGE MAX_GAP [PIECE_LENGTH [JOINING_DISTANCE]]
END

$out/full_size
