# Tests `label scan`.
. test/hosts/helpers.sh

scan() { echo "$1" | dist/label scan; }

widths=$(widths_of TEE-20270106-xl 50000 125)

# A code is read in either direction, and its widths needn't be exact.
expect 0 TEE-20270106-xl scan "$widths"
expect 0 TEE-20270106-xl scan "$(printf '%s\n' $widths | tac)"
expect 0 42 scan "22 8 12 18 33 17 12 8 21 9 32 28 11 29 22 9 31 8 22 28 31 9 12 8 22"

# Any white space parts the widths, and one may have a plus or a leading zero.
expect 0 42 with_input '+2 01 1 2 3 2\r\n\n1\t1 2 1 3 3\v1 3 2 1 3 1\f2 3 3 1 1 1 2' dist/label scan

# A job keeps its outer spaces and its tab, and is followed by exactly one newline.
spaced_job=$(printf ' a\tb ')
spaced_widths=$(widths_of "$spaced_job" 200 1)
expect 0 "margins 49 and 50 dots, module 1
$spaced_widths" dist/label print "$spaced_job" 200 1
scan "$spaced_widths" > dist/scanned
printf ' a\tb \n' | cmp - dist/scanned

# A scan that's refused.
expect 1 "the check symbol is wrong" scan "2 1 1 2 3 2 1 1 2 1 3 3 1 1 2 1 3 3 2 3 3 1 1 1 2"
expect 1 "symbol 2 is unreadable" scan "2 1 1 2 3 2 1 1 1 1 1 9 1 1 2 1 3 3 2 3 3 1 1 1 2"
expect 1 "the label is smudged, or was scanned at an uneven speed" \
  scan "$(dist/label print TEE-4081 264 1 | awk 'NR == 2 { $42 -= 3; $43 += 3; print }')"
expect 1 "the scan isn't of a whole code" scan ""
expect 1 "every width has to be positive" scan "2 0 1"

# A GS1 code isn't a job's, and job 42's isn't read with its margins.
expect 1 "the code isn't a job code" scan "2 1 1 2 3 2 4 1 1 1 3 1 1 1 2 1 3 3 1 2 4 2 1 1 2 3 3 1 1 1 2"
expect 1 "the scan isn't of a whole code" scan "9 2 1 1 2 3 2 1 1 2 1 3 3 1 3 2 1 3 1 2 3 3 1 1 1 2 9"

# Bad arguments or input. A bad number comes before a refusal.
expect 2 "$usage" dist/label scan 1
expect 2 "'x' $not_a_number" scan "2 x 1"
expect 2 "'x' $not_a_number" scan "0 x"
expect 2 "$has_zero_byte" with_input "$widths\000junk\n" dist/label scan

# A zero byte only comes before a bad number in the same word.
expect 2 "$has_zero_byte" with_input 'x\0\n' dist/label scan
expect 2 "'x' $not_a_number" with_input 'x 2\0 1\n' dist/label scan
expect 2 "'x' $not_a_number" with_input 'x\n2\0 1\n' dist/label scan

# Input that couldn't all be read isn't passed off as a scan, and lost output is reported.
expect 3 "$is_a_folder" from_folder dist/label scan
expect 3 "$no_space" to_full_disk scan "$widths"
