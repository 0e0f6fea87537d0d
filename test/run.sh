#!/bin/sh
# Tests the output and exit codes of the built program, $PROGRAM. It runs in an empty folder.
set -eu

# Runs a command, saves what it prints in the files out and err, and checks its exit code.
expect_exit() {
  expected_code=$1
  shift
  code=0
  "$@" > out 2> err || code=$?
  if [ "$code" != "$expected_code" ]; then
    echo "$*: expected exit code $expected_code, but got $code: $(cat err)"
    exit 1
  fi
}

expect_text() {
  grep -qF -- "$2" "$1" || { echo "expected '$2' in $1, but got: $(cat "$1")"; exit 1; }
}

# The README's examples.
examples=$(dirname "$0")/../examples
expect_exit 0 "$PROGRAM" pack "$examples/north.txt" -o north
expect_exit 0 "$PROGRAM" pack "$examples/south.txt" -o south
{ cat "$examples/north.txt"; tail -n 3 "$examples/south.txt"; } > expected

expect_exit 0 "$PROGRAM" merge north/* south/* -o all
[ "$(ls all)" = part-0001.pool ]
"$PROGRAM" show all/* | diff expected -

expect_exit 0 "$PROGRAM" merge north/* south/* -o split --max-entries 3
[ "$(ls split | wc -l)" -eq 2 ]
sort expected > sorted
"$PROGRAM" show split/* | sort | diff sorted -

# A file's name is escaped like a field, so a byte that isn't UTF-8 is left as it is.
odd=$(printf 'a\tb\\c\n\377')
printf 'pool towns\nrecords parcels towns\n1\tYork\n' > york
"$PROGRAM" pack york -o "$odd"
expect_exit 0 "$PROGRAM" where towns "$odd"/*
printf 'York\t1\t%s\377/part-0001.pool\n' 'a\x09b\\c\x0a' | cmp - out

# An entry that's too large is named in full, with just the bytes that show would print.
street=$(printf '%02000d\377\302\205\342\200\256%s' 0 '\x09\\')
printf 'pool towns\npool streets towns\npool plots\nrecords parcels streets plots\n' > long
printf '%s\t%s\tYork\t%s\n' 1 "$street" a 2 "$street" b >> long
expect_exit 0 "$PROGRAM" pack long -o named --max-entries 1 --keep-together streets
printf 'poolmerge: too large for one part, so in parts 1 to 2: %s, York\n' "$street" | cmp - err

expect_exit 3 "$PROGRAM" merge north/* -o all
expect_text err 'already exists'

# The umask alone decides who may read the parts.
(umask 002 && "$PROGRAM" merge north/* -o shared)
ls -l shared/part-0001.pool | grep -q '^-rw-rw-r--'

# A folder with a file in it is left alone.
mkdir kept
echo mine > kept/notes
expect_exit 3 "$PROGRAM" merge north/* -o kept
[ "$(ls -A kept)" = notes ]
[ "$(cat kept/notes)" = mine ]

# A folder that was prepared for a group stays the same folder, with nothing in it or beside it.
mkdir national national/2026
chgrp users national/2026 || echo "so the folder keeps this user's own group"
chmod 2770 national/2026
before=$(ls -dil national/2026)
umask 022
expect_exit 3 "$PROGRAM" merge north/* -o national/2026
expect_text err 'poolmerge: national/2026: it already exists'
expect_exit 3 "$PROGRAM" pack "$examples/north.txt" -o national/2026
expect_text err 'poolmerge: national/2026: it already exists'
[ "$(ls -dil national/2026)" = "$before" ]
[ "$(find national -mindepth 1)" = national/2026 ]

# A new folder inside it inherits its group, and so do the parts.
expect_exit 0 "$PROGRAM" merge north/* -o national/2026/merged
cmp national/2026/merged/part-0001.pool north/part-0001.pool
group_of() { ls -dln "$1" | awk '{ print $4 }'; }
[ "$(group_of national/2026/merged)" = "$(group_of national/2026)" ]
[ "$(group_of national/2026/merged/part-0001.pool)" = "$(group_of national/2026)" ]

# No part takes another's name when their numbers pass four digits, and they merge back into one.
awk 'BEGIN { print "pool plots\nrecords parcels plots"; for (n = 0; n < 10001; n++) print n "\t" n }' > plots
expect_exit 0 "$PROGRAM" pack plots -o many --max-entries 1
[ "$(ls many | wc -l)" -eq 10001 ]
expect_exit 0 "$PROGRAM" merge many/* -o one
[ "$(ls one)" = part-0001.pool ]
sort plots > sorted
"$PROGRAM" show one/* | sort | diff sorted -

# A warning comes before the line about a large entry.
printf '#3\tElm\tYork\tc\n' | cat long - > noted
expect_exit 0 "$PROGRAM" pack noted -o warned --max-entries 1 --keep-together streets
printf 'poolmerge: %s\n' 'noted: line 7: skipped a note that looks like a record' \
  "too large for one part, so in parts 1 to 2: $street, York" | cmp - err

# A copy and a link repeat the first file that has their contents.
cp north/part-0001.pool copy
ln -s copy link
expect_exit 0 "$PROGRAM" merge south/* ./copy north/* link -o repeated
printf 'poolmerge: %s: repeats ./copy, so its records are saved again\n' north/* link | cmp - err

# There are more warnings than a pipe holds, and its reader has gone.
awk 'BEGIN { for (n = 0; n < 10000; n++) print "#" n "\tYork" }' | cat york - > hashes
{ "$PROGRAM" pack hashes -o unread 2>&1 && echo 0 > code; } | true
expect_text code 0

if [ -w /dev/full ]; then
  "$PROGRAM" pack hashes -o unwarned 2> /dev/full
  "$PROGRAM" merge copy link -o unnoticed 2> /dev/full
  "$PROGRAM" pack long -o unheard --max-entries 1 --keep-together streets 2> /dev/full
  expect_exit 3 sh -c '"$PROGRAM" show one/* > /dev/full'
  expect_text err 'the output is incomplete'
  expect_exit 3 sh -c '"$PROGRAM" where plots one/* > /dev/full'
  expect_text err 'the output is incomplete'
fi

echo 'a list of parcels' > in
expect_exit 1 "$PROGRAM" merge in -o merged
expect_text err "isn't a pooled record file"

expect_exit 2 "$PROGRAM" merge missing -o merged
expect_text err 'no such file or folder'

expect_exit 0 "$PROGRAM" --help
expect_text out usage
