#!/bin/sh
# Tests the output and exit codes of the built program, $PROGRAM. It runs in an empty folder.
set -eu
umask 022
examples=$(cd "$(dirname "$0")/../examples" && pwd)

# ## Checks

# Runs a command, saves what it prints in the files out and err, and checks its exit code.
expect_exit() {
  expected_code=$1
  shift
  code=0
  "$@" > out 2> err || code=$?
  if [ "$code" != "$expected_code" ]; then
    echo "$*: expected exit code $expected_code, but got $code: $(cat err)"
    exit 1
  fi
}

expect_text() {
  grep -qF -- "$2" "$1" || { echo "expected '$2' in $1, but got: $(cat "$1")"; exit 1; }
}

# ## Inputs

# Makes the folder of that name from examples/north.txt or examples/south.txt.
pack_example() {
  expect_exit 0 "$PROGRAM" pack "$examples/$1.txt" -o "$1"
}

york_listing() {
  printf 'pool towns\nrecords parcels towns\n1\tYork\n'
}

# It gets more warnings than a pipe holds.
listing_with_hashes() {
  york_listing
  awk 'BEGIN { for (n = 0; n < 10000; n++) print "#" n "\tYork" }'
}

long_street=$(printf '%02000d\377\302\205\342\200\256%s' 0 '\x09\\')

# The street's two parcels can't share a part with --max-entries 1.
long_street_listing() {
  printf 'pool towns\npool streets towns\npool plots\nrecords parcels streets plots\n'
  printf '%s\t%s\tYork\t%s\n' 1 "$long_street" a 2 "$long_street" b
}

plots_listing() {
  awk 'BEGIN { print "pool plots\nrecords parcels plots"; for (n = 0; n < 10001; n++) print n "\t" n }'
}

# ## Merging

test_the_examples_are_merged_and_split() {
  pack_example north
  pack_example south
  { cat "$examples/north.txt"; tail -n 3 "$examples/south.txt"; } > expected

  expect_exit 0 "$PROGRAM" merge north/* south/* -o all
  [ "$(ls all)" = part-0001.pool ]
  "$PROGRAM" show all/* | diff expected -

  expect_exit 0 "$PROGRAM" merge north/* south/* -o split --max-entries 3
  [ "$(ls split | wc -l)" -eq 2 ]
  sort expected > sorted
  "$PROGRAM" show split/* | sort | diff sorted -
}

# No part takes another's name when their numbers pass four digits, and they merge back into one.
test_ten_thousand_parts() {
  plots_listing > plots
  expect_exit 0 "$PROGRAM" pack plots -o many --max-entries 1
  [ "$(ls many | wc -l)" -eq 10001 ]
  expect_exit 0 "$PROGRAM" merge many/* -o one
  [ "$(ls one)" = part-0001.pool ]
  sort plots > sorted
  "$PROGRAM" show one/* | sort | diff sorted -
}

# ## The output's folder

test_a_folder_that_exists_is_left_alone() {
  pack_example north
  expect_exit 0 "$PROGRAM" merge north/* -o all
  expect_exit 3 "$PROGRAM" merge north/* -o all
  expect_text err 'already exists'

  mkdir kept
  echo mine > kept/notes
  expect_exit 3 "$PROGRAM" merge north/* -o kept
  [ "$(ls -A kept)" = notes ]
  [ "$(cat kept/notes)" = mine ]
}

test_the_umask_alone_decides_who_may_read_the_parts() {
  pack_example north
  umask 002
  "$PROGRAM" merge north/* -o shared
  ls -l shared/part-0001.pool | grep -q '^-rw-rw-r--'
}

prepare_for_a_group() {
  mkdir -p "$1"
  chgrp users "$1" || echo "so the folder keeps this user's own group"
  chmod 2770 "$1"
}

group_of() {
  ls -dln "$1" | awk '{ print $4 }'
}

test_a_prepared_folder_stays_the_same_with_nothing_in_it_or_beside_it() {
  pack_example north
  prepare_for_a_group national/2026
  before=$(ls -dil national/2026)
  expect_exit 3 "$PROGRAM" merge north/* -o national/2026
  expect_text err 'poolmerge: national/2026: it already exists'
  expect_exit 3 "$PROGRAM" pack "$examples/north.txt" -o national/2026
  expect_text err 'poolmerge: national/2026: it already exists'
  [ "$(ls -dil national/2026)" = "$before" ]
  [ "$(find national -mindepth 1)" = national/2026 ]
}

test_an_output_inside_a_prepared_folder_inherits_its_group() {
  pack_example north
  prepare_for_a_group national
  expect_exit 0 "$PROGRAM" merge north/* -o national/merged
  cmp national/merged/part-0001.pool north/part-0001.pool
  [ "$(group_of national/merged)" = "$(group_of national)" ]
  [ "$(group_of national/merged/part-0001.pool)" = "$(group_of national)" ]
}

# ## What's printed

# A byte that isn't UTF-8 is left as it is.
test_a_file_name_is_escaped_like_a_field() {
  odd=$(printf 'a\tb\\c\n\377')
  york_listing > york
  "$PROGRAM" pack york -o "$odd"
  expect_exit 0 "$PROGRAM" where towns "$odd"/*
  printf 'York\t1\t%s\377/part-0001.pool\n' 'a\x09b\\c\x0a' | cmp - out
}

test_a_large_entry_is_named_in_full_with_the_bytes_that_show_would_print() {
  long_street_listing > long
  expect_exit 0 "$PROGRAM" pack long -o named --max-entries 1 --keep-together streets
  printf 'poolmerge: too large for one part, so in parts 1 to 2: %s, York\n' "$long_street" | cmp - err
}

test_a_warning_comes_before_the_line_about_a_large_entry() {
  { long_street_listing; printf '#3\tElm\tYork\tc\n'; } > noted
  expect_exit 0 "$PROGRAM" pack noted -o warned --max-entries 1 --keep-together streets
  printf 'poolmerge: %s\n' 'noted: line 7: skipped a note that looks like a record' \
    "too large for one part, so in parts 1 to 2: $long_street, York" | cmp - err
}

test_a_copy_and_a_link_repeat_the_first_file_that_has_their_contents() {
  pack_example north
  pack_example south
  cp north/part-0001.pool copy
  ln -s copy link
  expect_exit 0 "$PROGRAM" merge south/* ./copy north/* link -o repeated
  printf 'poolmerge: %s: repeats ./copy, so its records are saved again\n' north/* link | cmp - err
}

test_a_bad_or_missing_input_is_refused() {
  echo 'a list of parcels' > in
  expect_exit 1 "$PROGRAM" merge in -o merged
  expect_text err "isn't a pooled record file"

  expect_exit 2 "$PROGRAM" merge missing -o merged
  expect_text err 'no such file or folder'
}

test_help() {
  expect_exit 0 "$PROGRAM" --help
  expect_text out usage
}

# ## Streams that can't be written

test_warnings_to_a_closed_pipe_do_no_harm() {
  listing_with_hashes > hashes
  { "$PROGRAM" pack hashes -o unread 2>&1 && echo 0 > code; } | true
  expect_text code 0
}

test_warnings_to_a_full_device_do_no_harm() {
  [ -w /dev/full ] || return 0
  listing_with_hashes > hashes
  "$PROGRAM" pack hashes -o unwarned 2> /dev/full

  pack_example north
  ln -s north/part-0001.pool link
  "$PROGRAM" merge north/* link -o unnoticed 2> /dev/full

  long_street_listing > long
  "$PROGRAM" pack long -o unheard --max-entries 1 --keep-together streets 2> /dev/full
}

test_lost_output_is_reported() {
  [ -w /dev/full ] || return 0
  plots_listing > plots
  "$PROGRAM" pack plots -o one
  expect_exit 3 sh -c '"$PROGRAM" show one/* > /dev/full'
  expect_text err 'the output is incomplete'
  expect_exit 3 sh -c '"$PROGRAM" where plots one/* > /dev/full'
  expect_text err 'the output is incomplete'
}

# Each test gets a shell and a folder of its own. The first to fail ends the script, and is the last
# to be named.
for test in $(grep -o '^test_[a-z_]*' "$0"); do
  echo "$test"
  mkdir "$test"
  (cd "$test"; "$test")
done
