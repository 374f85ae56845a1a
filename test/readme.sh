#!/bin/sh
# Runs README.md's examples, and checks that they print what it shows. This starts in the project's
# folder.
set -eu

folder=dist/readme
rm -rf $folder
mkdir -p $folder/hosts/c $folder/samples
cp hosts/c/bends.c $folder/hosts/c
cp samples/*.txt $folder/samples

# This stands in for `stet release`, which would run the proofs and tests again.
hosts/c/build.sh $folder/out

# Prints the lines of each block of code in one language.
blocks() { awk -v fence='```'"$1" '/^```/ { is_wanted = $0 == fence; next } is_wanted' README.md; }

blocks c >$folder/example.c
blocks console | grep -v '^\$ stet release pipebend.stet --lib c -o out$' >$folder/shown.txt

cd $folder
sed -n 's/^\$ //p' shown.txt | while read -r command; do
  echo "\$ $command"
  sh -c "$command" </dev/null 2>&1 || echo "It exited with $?."
done >printed.txt
diff shown.txt printed.txt
[ "$(out/example)" = "0 to 30: flagged" ]
