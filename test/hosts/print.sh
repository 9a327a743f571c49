# Tests `label print`.
. test/hosts/helpers.sh

# expect_move MOVE MARGINS JOB LABEL_WIDTH DOT_SIZE NARROWEST_BAR OFFSET. The widths are as with no
# offset, and there's a warning just when the move isn't the offset.
expect_move() {
  move=$1 margins=$2
  shift 2
  expect 0 "$margins
$(widths_of "$1" "$2" "$3" "$4")" stdout_of dist/label print "$@"
  expect 0 "$(warning_for "$5" "$move")" stderr_of dist/label print "$@"
}

# warning_for OFFSET MOVE
warning_for() { [ "$1" = "$2" ] || echo "the offset was cut from $1 to $2"; }

# check_offsets JOB DOTS. Each offset is either met in silence, or reported with how far the printed
# code really is from the one with no offset.
check_offsets() {
  dist/label print "$1" "$2" 1 > dist/printed
  read -r _ centered _ < dist/printed
  for offset in $least $(seq -5 5) $most; do
    dist/label print "$1" "$2" 1 0 "$offset" > dist/printed 2> dist/said
    read -r _ left _ < dist/printed
    warning_for "$offset" $((left - centered)) |
      diff -u - dist/said || { echo "from label print $1 $2 1 0 $offset"; exit 1; }
  done
}

# The narrowest bar and the offset are optional.
plain_42="margins 34 and 34 dots, module 2
4 2 2 4 6 4 2 2 4 2 6 6 2 6 4 2 6 2 4 6 6 2 2 2 4"
expect 0 "$plain_42" dist/label print 42 20000 125
expect 0 "$plain_42" dist/label print 42 20000 125 0
expect 0 "$plain_42" dist/label print 42 20000 125 250
expect 0 "$plain_42" dist/label print 42 20000 125 0 0

# A job that's refused.
expect 1 "the job code is empty" dist/label print "" 20000 125
expect 1 "byte 4 of the job code isn't ASCII" dist/label print café 20000 125
expect 1 "the code needs a label 66 dots wide" dist/label print 42 8000 125
expect 1 "the code needs a label 198 dots wide" dist/label print 42 20000 125 251
expect 1 "the code needs a label $most dots wide" dist/label print 42 20000 1 $most
expect 1 "the code needs a label 132 dots wide" dist/label print 42 20000 $((most - 1)) $most
expect 1 "the code needs a label 132 dots wide" dist/label print 42 16000 125 250 3

# A label that's refused.
not_positive="the label's width and dot size have to be positive"
expect 1 "$not_positive" dist/label print 42 20000 0
expect 1 "$not_positive" dist/label print 42 0 125 -1
expect 1 "$not_positive" dist/label print 42 20000 0 -1
expect 1 "the narrowest bar can't be negative" dist/label print 42 20000 125 -1
expect 1 "the narrowest bar can't be negative" dist/label print 42 20000 125 -1 3

# An offset that there's room for is met in silence.
expect_move 5 "margins 39 and 29 dots, module 2" 42 20000 125 0 5
expect_move -8 "margins 26 and 42 dots, module 2" 42 20000 125 0 -8
expect_move 1 "margins 35 and 34 dots, module 2" 42 20125 125 0 1
expect_move -1 "margins 33 and 36 dots, module 2" 42 20125 125 0 -1
expect_move -12 "margins 58 and 82 dots, module 4" TEE-1234 50000 85 250 -12

# So is one that just reaches the margin.
expect_move 2 "margins 34 and 30 dots, module 3" TEE-1234 50000 125 0 2
expect_move -14 "margins 20 and 48 dots, module 2" 42 20000 125 0 -14

# A code that's moved too far stops at its margin, and the caller says so.
expect_move 2 "margins 34 and 30 dots, module 3" TEE-1234 50000 125 0 16
expect_move 2 "margins 34 and 30 dots, module 3" TEE-1234 50000 125 0 3
expect_move 14 "margins 48 and 20 dots, module 2" 42 20000 125 0 $most
expect_move -14 "margins 20 and 48 dots, module 2" 42 20000 125 0 -100
expect_move -14 "margins 20 and 48 dots, module 2" 42 20000 125 0 $least
expect_move 15 "margins 49 and 20 dots, module 2" 42 20125 125 0 99
expect_move -14 "margins 20 and 49 dots, module 2" 42 20125 125 0 -99
expect_move 0 "margins 20 and 20 dots, module 2" 42 16500 125 0 3
expect_move 0 "margins 20 and 20 dots, module 2" 42 16500 125 250 3

# These have modules of 1, 2 and 3 dots.
for spare in $(seq 0 8); do
  check_offsets 42 $((66 + spare))
  check_offsets 42 $((132 + spare))
  check_offsets TEE-1234 $((396 + spare))
done

# Bad arguments.
expect 2 "'2cm' $not_a_number" dist/label print 42 2cm 125
expect 2 "'0.2mm' $not_a_number" dist/label print 42 20000 125 0.2mm
expect 2 "'1.5' $not_a_number" dist/label print 42 20000 125 0 1.5
expect 2 "$usage" dist/label print 42 20000 125 0 5 1
expect 2 "$usage" dist/label print 42 20000
expect 2 "$usage" dist/label

# A bad number comes before a refusal, and only the first is reported.
expect 2 "'w' $not_a_number" dist/label print "" 0 125 0 w
expect 2 "'x' $not_a_number" dist/label print 42 x y
expect 2 "'' $not_a_number" dist/label print 42 "" 125

# A short label fails only when it's flushed, and a long one while it's being printed.
expect 3 "$no_space" to_full_disk dist/label print 42 20000 125
expect 3 "$no_space" to_full_disk dist/label print "$(printf '%010000d' 0)" 100000 1

# The warning about an offset isn't lost with the label.
expect 3 "the offset was cut from 99 to 14
$no_space" to_full_disk dist/label print 42 20000 125 0 99
