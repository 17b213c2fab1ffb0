#!/bin/sh
# Tests the output and exit codes of the built program, $PROGRAM. It runs in an empty folder.
set -eu

# Runs a command, saves what it prints in the files out and err, and checks its exit code.
expect_exit() {
  expected_code=$1
  shift
  code=0
  "$@" > out 2> err || code=$?
  if [ "$code" != "$expected_code" ]; then
    echo "$*: expected exit code $expected_code, but got $code: $(cat err)"
    exit 1
  fi
}

expect_text() {
  grep -qF -- "$2" "$1" || { echo "expected '$2' in $1, but got: $(cat "$1")"; exit 1; }
}

# README.md's first example prints just what's shown there.
project=$(dirname "$0")/..
sample=$project/sample
cp -R "$sample" .
expect_exit 0 "$PROGRAM" sample/trip1.txt sample/trip2.txt
sed -n '/prints this report:$/,/^One of the/s/^    //p' "$project/README.md" > shown
grep . out | diff shown -

# The sample, with each option.
cp "$sample/trip1.txt" "$sample/trip2.txt" .
expect_exit 0 "$PROGRAM" trip1.txt trip2.txt
expect_text out '1. probable: c2 to c3, at trip2.txt:18'
expect_text out 'skylight  1072.000  2055.000  359.000  fixed'
expect_text out 'stations: x1 x2 x3'
expect_text maps/overhead.svg '>#1<'

expect_exit 0 "$PROGRAM" trip1.txt trip2.txt --maps east --facing 90
expect_text east/side.svg 'facing bearing 90'

sed '8s/13\.42/18.42/' trip2.txt > misread.txt
expect_exit 0 "$PROGRAM" trip1.txt misread.txt --hunt
expect_text out '1. 26.91 m (34.6 sigma) in trip1.txt:14 misread.txt:16-19'
expect_text out 'c2 to c3, at misread.txt:18: bearing 225 to 41.8 leaves 2.1 sigma'
expect_text out 'b1 to b2, at misread.txt:8: tape 18.42 to 13.73 leaves 1.3 sigma'

# Taking the report's advice closes the loop.
sed '18s/225\.0/045.0/' trip2.txt > mended.txt
expect_exit 0 "$PROGRAM" trip1.txt mended.txt
expect_text out '3 loops: 0 bad'

# A tie joins the unplaced passage, and a name that isn't used is only warned of.
printf '*same x1 b0\n*same b0 a4\n' > ties.txt
expect_exit 0 "$PROGRAM" trip1.txt trip2.txt ties.txt
expect_text out ', 0 unplaced'
expect_text err 'ties.txt:2: no shot or *fix uses b0'

# A backup of a trip would confirm its blunder.
cp trip2.txt backup.txt
expect_exit 2 "$PROGRAM" trip1.txt trip2.txt backup.txt
expect_text err 'backup.txt is a copy of trip2.txt'

# The notes are safe from a map under another name too.
mkdir linked
cp trip1.txt linked/notes.txt
ln -s notes.txt linked/side.svg
expect_exit 2 "$PROGRAM" linked/notes.txt --maps linked
expect_text err 'would overwrite the notes'
cmp "$sample/trip1.txt" linked/notes.txt
mkdir hard
ln trip2.txt hard/overhead.svg
expect_exit 2 "$PROGRAM" trip1.txt trip2.txt --maps hard
expect_text err 'would overwrite the notes'
cmp "$sample/trip2.txt" trip2.txt

# Notes are read through a link, even one that's in the maps' folder.
ln -s "$sample" notes
expect_exit 0 "$PROGRAM" notes/trip1.txt --maps .
expect_text out '10 shots'
expect_text overhead.svg 'Overhead view'

expect_exit 2 "$PROGRAM" missing
expect_text err 'no such file or folder'

expect_exit 0 "$PROGRAM" --help
expect_text out usage
