#!/bin/sh
# Builds the library for C, and runs the C tests and the small caller. It runs in the package's folder.
set -eu

stet build --lib c shirtcode.stet -o dist/c
for program in label library_test; do
  cc -O2 -Wall -Wextra -Werror -iquote dist/c "hosts/c/$program.c" dist/c/libshirtcode.a -pthread -o "dist/$program"
done

dist/library_test

# expect STATUS OUTPUT COMMAND...
expect() {
  wanted="$1 $2"
  shift 2
  status=0
  output=$("$@" 2>&1) || status=$?
  [ "$status $output" = "$wanted" ] && return
  printf '%s\n  gave: %s\n  wanted: %s\n' "$*" "$status $output" "$wanted"
  exit 1
}

scan() { echo "$1" | dist/label scan; }

expect 0 "margins 34 and 34 dots, module 2
4 2 2 4 6 4 2 2 4 2 6 6 2 6 4 2 6 2 4 6 6 2 2 2 4" dist/label print 42 20000 125
expect 1 "the code needs a label 66 dots wide" dist/label print 42 8000 125
expect 1 "the job code is empty" dist/label print "" 20000 125
expect 1 "byte 4 of the job code isn't ASCII" dist/label print café 20000 125
expect 1 "the label's width and dot size have to be positive" dist/label print 42 20000 0
expect 2 "'2cm' isn't a whole number that fits in 64 bits" dist/label print 42 2cm 125

# The narrowest bar is optional.
most=9223372036854775807
unlimited=$(dist/label print 42 20000 125)
expect 0 "$unlimited" dist/label print 42 20000 125 0
expect 0 "$unlimited" dist/label print 42 20000 125 250
expect 1 "the code needs a label 198 dots wide" dist/label print 42 20000 125 251
expect 1 "the code needs a label $most dots wide" dist/label print 42 20000 1 $most
expect 1 "the code needs a label 132 dots wide" dist/label print 42 20000 9223372036854775806 $most
expect 1 "the narrowest bar can't be negative" dist/label print 42 20000 125 -1
expect 1 "the label's width and dot size have to be positive" dist/label print 42 0 125 -1
expect 1 "the label's width and dot size have to be positive" dist/label print 42 20000 0 -1
expect 2 "'0.2mm' isn't a whole number that fits in 64 bits" dist/label print 42 20000 125 0.2mm
usage="usage: label print JOB LABEL_WIDTH DOT_SIZE [NARROWEST_BAR [OFFSET]]
       label scan < WIDTHS
       label read PASSES_NEEDED [SPECK_SIZE] < PASSES"

# expect_moved MARGINS JOB LABEL_WIDTH DOT_SIZE NARROWEST_BAR OFFSET. The widths are as with no offset.
expect_moved() {
  margins=$1
  shift
  expect 0 "$margins
$(dist/label print "$1" "$2" "$3" "$4" | tail -n 1)" dist/label print "$@"
}

expect 0 "$unlimited" dist/label print 42 20000 125 0 0
expect_moved "margins 39 and 29 dots, module 2" 42 20000 125 0 5
expect_moved "margins 26 and 42 dots, module 2" 42 20000 125 0 -8
expect_moved "margins 35 and 34 dots, module 2" 42 20125 125 0 1
expect_moved "margins 33 and 36 dots, module 2" 42 20125 125 0 -1
expect_moved "margins 58 and 82 dots, module 4" TEE-1234 50000 85 250 -12
expect 1 "the code needs a label 132 dots wide" dist/label print 42 16000 125 250 3
expect 1 "the narrowest bar can't be negative" dist/label print 42 20000 125 -1 3
expect 2 "'1.5' isn't a whole number that fits in 64 bits" dist/label print 42 20000 125 0 1.5
expect 2 "$usage" dist/label print 42 20000 125 0 5 1

stdout_of() { "$@" 2> /dev/null; }
stderr_of() { "$@" 2>&1 > /dev/null; }

# expect_cut MOVE MARGINS JOB LABEL_WIDTH DOT_SIZE NARROWEST_BAR OFFSET
expect_cut() {
  move=$1 margins=$2
  shift 2
  expect 0 "$margins
$(dist/label print "$1" "$2" "$3" "$4" | tail -n 1)" stdout_of dist/label print "$@"
  expect 0 "the offset was cut from $5 to $move" stderr_of dist/label print "$@"
}

# A code that's moved too far stops at its margin, and the caller says so.
expect_cut 2 "margins 34 and 30 dots, module 3" TEE-1234 50000 125 0 16
expect_cut 2 "margins 34 and 30 dots, module 3" TEE-1234 50000 125 0 3
expect_cut 14 "margins 48 and 20 dots, module 2" 42 20000 125 0 $most
expect_cut -14 "margins 20 and 48 dots, module 2" 42 20000 125 0 -100
expect_cut -14 "margins 20 and 48 dots, module 2" 42 20000 125 0 -9223372036854775808
expect_cut 15 "margins 49 and 20 dots, module 2" 42 20125 125 0 99
expect_cut -14 "margins 20 and 49 dots, module 2" 42 20125 125 0 -99
expect_cut 0 "margins 20 and 20 dots, module 2" 42 16500 125 0 3
expect_cut 0 "margins 20 and 20 dots, module 2" 42 16500 125 250 3

# One that just reaches its margin wasn't cut.
expect_moved "margins 34 and 30 dots, module 3" TEE-1234 50000 125 0 2
expect_moved "margins 20 and 48 dots, module 2" 42 20000 125 0 -14

# check_offsets JOB DOTS. Each offset is either met in silence, or reported with how far the printed
# code really is from the one with no offset.
check_offsets() {
  dist/label print "$1" "$2" 1 > dist/printed
  read -r _ centered _ < dist/printed
  for offset in -9223372036854775808 $(seq -5 5) $most; do
    dist/label print "$1" "$2" 1 0 "$offset" > dist/printed 2> dist/said
    read -r _ left _ < dist/printed
    move=$((left - centered))
    if [ "$move" != "$offset" ]; then echo "the offset was cut from $offset to $move"; fi |
      diff -u - dist/said || { echo "from label print $1 $2 1 0 $offset"; exit 1; }
  done
}

# These have modules of 1, 2 and 3 dots.
for spare in $(seq 0 8); do
  check_offsets 42 $((66 + spare))
  check_offsets 42 $((132 + spare))
  check_offsets TEE-1234 $((396 + spare))
done

widths=$(dist/label print TEE-20270106-xl 50000 125 | tail -n 1)
expect 0 TEE-20270106-xl scan "$widths"
expect 0 TEE-20270106-xl scan "$(printf '%s\n' $widths | tac)"
expect 0 42 scan "22 8 12 18 33 17 12 8 21 9 32 28 11 29 22 9 31 8 22 28 31 9 12 8 22"
expect 1 "the check symbol is wrong" scan "2 1 1 2 3 2 1 1 2 1 3 3 1 1 2 1 3 3 2 3 3 1 1 1 2"
expect 1 "symbol 2 is unreadable" scan "2 1 1 2 3 2 1 1 1 1 1 9 1 1 2 1 3 3 2 3 3 1 1 1 2"
expect 1 "the label is smudged, or was scanned at an uneven speed" \
  scan "$(dist/label print TEE-4081 264 1 | awk 'NR == 2 { $42 -= 3; $43 += 3; print }')"
expect 1 "the scan isn't of a whole code" scan ""
expect 1 "every width has to be positive" scan "2 0 1"
expect 2 "'x' isn't a whole number that fits in 64 bits" scan "2 x 1"

# A short label fails only when it's flushed, and a long one while it's being printed.
to_full_disk() { "$@" > /dev/full; }
no_space="can't write the output: No space left on device"
expect 3 "$no_space" to_full_disk dist/label print 42 20000 125
expect 3 "$no_space" to_full_disk dist/label print "$(printf '%010000d' 0)" 100000 1
expect 3 "$no_space" to_full_disk scan "$widths"

# Input that couldn't all be read isn't passed off as a scan, good or bad.
scan_folder() { dist/label scan < hosts; }
scan_with_zero_byte() { printf '%s\000junk\n' "$widths" | dist/label scan; }
expect 3 "can't read the scan: Is a directory" scan_folder
expect 2 "the scan has a zero byte in it" scan_with_zero_byte

# read_lines SETTINGS LINE...
read_lines() {
  settings=$1
  shift
  printf '%s\n' "$@" | dist/label read $settings
}

# The codes for jobs 42 and 43.
p="20 10 10 20 30 20 10 10 20 10 30 30 10 30 20 10 30 10 20 30 30 10 10 10 20"
q="20 10 10 20 30 20 10 10 20 30 30 10 10 10 30 10 20 30 20 30 30 10 10 10 20"
usual="100 $p 100"
far=$(for width in $usual; do echo $((3 * width)); done | tac | tr '\n' ' ')
expect 0 "2 of 3 passes
42" read_lines 2 "$usual" "" "$far" 900
expect 1 "too few passes show a job: 2 of the 3 needed" read_lines 3 "$usual" "" "$far" 900
expect 1 "too few passes show a job: 0 of the 1 needed" read_lines 1 ""

for settings in 0 "1 -1"; do
  expect 1 "at least one pass is needed, and the speck size can't be negative" read_lines "$settings" "$usual"
done

for needed in 1 9; do
  expect 1 "more than one job is in view" \
    read_lines $needed "$usual" "$usual" "$usual" "$usual" "$usual" "100 $q 100"
done
expect 1 "more than one job is in view" read_lines 1 "100 $p 70 $q 100"

for bad in "100 $p" "100 0 100" -1 "$most 1 0"; do
  expect 1 "pass 3 isn't a valid sweep" read_lines 1 "$usual" "" "100 $q 100" "$bad"
done

moved_widths=$(dist/label print TEE-1234 50000 85 250 -12 | tail -n 1)
expect 0 "1 of 1 passes
TEE-1234" read_lines 1 "58 $moved_widths 82"

# The speck size is 0 unless it's given.
expect 0 "1 of 1 passes
42" read_lines "1 1" "60 1 39 $p 100"
expect 1 "too few passes show a job: 0 of the 1 needed" read_lines 1 "60 1 39 $p 100"

# A line may end in CR LF, or in nothing, and one of just white space is blank.
read_odd_lines() { printf '%s\r\n \t\r\n\t%s' "$usual" "$usual" | dist/label read 2; }
expect 0 "2 of 2 passes
42" read_odd_lines

not_a_number="isn't a whole number that fits in 64 bits"
expect 2 "'two' $not_a_number" read_lines two "$usual"
expect 2 "'0.5' $not_a_number" read_lines "1 0.5" "$usual"
expect 2 "'x' $not_a_number" read_lines 0 "$usual" -1 "100 x 100"
expect 2 "'${most}0' $not_a_number" read_lines 1 "${most}0"
expect 2 "$usage" dist/label read
expect 2 "$usage" dist/label read 1 0 0

read_folder() { dist/label read 1 < hosts; }
read_with_zero_byte() { printf '%s\000junk\n' "$usual" | dist/label read 1; }
expect 3 "can't read the scan: Is a directory" read_folder
expect 2 "the scan has a zero byte in it" read_with_zero_byte
expect 3 "$no_space" to_full_disk read_lines 1 "$usual"
