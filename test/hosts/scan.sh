# Tests `label scan`.
. test/hosts/helpers.sh

scan() { echo "$1" | dist/label scan; }

widths=$(widths_of TEE-20270106-xl 50000 125)

# A code is read in either direction, and its widths needn't be exact.
expect 0 TEE-20270106-xl scan "$widths"
expect 0 TEE-20270106-xl scan "$(printf '%s\n' $widths | tac)"
expect 0 42 scan "22 8 12 18 33 17 12 8 21 9 32 28 11 29 22 9 31 8 22 28 31 9 12 8 22"

# A scan that's refused.
expect 1 "the check symbol is wrong" scan "2 1 1 2 3 2 1 1 2 1 3 3 1 1 2 1 3 3 2 3 3 1 1 1 2"
expect 1 "symbol 2 is unreadable" scan "2 1 1 2 3 2 1 1 1 1 1 9 1 1 2 1 3 3 2 3 3 1 1 1 2"
expect 1 "the label is smudged, or was scanned at an uneven speed" \
  scan "$(dist/label print TEE-4081 264 1 | awk 'NR == 2 { $42 -= 3; $43 += 3; print }')"
expect 1 "the scan isn't of a whole code" scan ""
expect 1 "every width has to be positive" scan "2 0 1"

# Bad input.
expect 2 "'x' $not_a_number" scan "2 x 1"
expect 2 "$has_zero_byte" with_input "$widths\000junk\n" dist/label scan

# Input that couldn't all be read isn't passed off as a scan, and lost output is reported.
expect 3 "$is_a_folder" from_folder dist/label scan
expect 3 "$no_space" to_full_disk scan "$widths"
