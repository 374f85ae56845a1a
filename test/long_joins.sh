#!/bin/sh
# Joins the flags of a line as long as the Trans-Alaska Pipeline. This starts in the project's
# folder.
set -eu

out=dist/long_joins
hosts/c/build.sh $out bends

# The marks are a meter apart. The pipe has moved into waves 20 long, with a flag at each of their
# 130,000 crests and troughs. Every 100 km, one year or the other has a gap from crest to crest.
survey() {
  awk -v year="$1" 'BEGIN {
    for (x = 0; x < 1300000; x++) {
      if (x > 100000 && int(x / 100000) % 2 == year && 0 < x % 100000 && x % 100000 < 20) continue
      printf "%d %.17g 0.003\n", x, year * 0.03 * cos(x * atan2(0, -1) / 10)
    }
  }'
}

survey 0 >$out/earlier.txt
survey 1 >$out/later.txt
$out/bends $out/earlier.txt $out/later.txt 0.0015 10 0 1e9 >$out/printed.txt
rm $out/earlier.txt $out/later.txt

# All that's left is one flag from each gap to the next.
awk 'BEGIN {
  for (n = 0; n < 13; n++) {
    if (n > 0) print 100000 * n, 100000 * n + 20, "unknown"
    print n ? 100000 * n + 20 : 0, n < 12 ? 100000 * (n + 1) : 1299999, "FLAGGED"
  }
}' >$out/wanted.txt
awk '{ print $1 + 0, $3 + 0, $4 }' $out/printed.txt | diff $out/wanted.txt -
