# Tests `label read`.
. test/hosts/helpers.sh

# read_lines SETTINGS LINE...
read_lines() {
  settings=$1
  shift
  printf '%s\n' "$@" | dist/label read $settings
}

# The codes for jobs 42 and 43, and a pass across the first from near and from far.
code_42="20 10 10 20 30 20 10 10 20 10 30 30 10 30 20 10 30 10 20 30 30 10 10 10 20"
code_43="20 10 10 20 30 20 10 10 20 30 30 10 10 10 30 10 20 30 20 30 30 10 10 10 20"
usual="100 $code_42 100"
far=$(for width in $usual; do echo $((3 * width)); done | tac | tr '\n' ' ')

# Enough passes have to show the job, and a blank line isn't one.
expect 0 "2 of 3 passes
42" read_lines 2 "$usual" "" "$far" 900
expect 1 "too few passes show a job: 2 of the 3 needed" read_lines 3 "$usual" "" "$far" 900
expect 1 "too few passes show a job: 0 of the 1 needed" read_lines 1 ""

# The other refusals.
for settings in 0 "1 -1"; do
  expect 1 "at least one pass is needed, and the speck size can't be negative" read_lines "$settings" "$usual"
done

for needed in 1 9; do
  expect 1 "more than one job is in view" \
    read_lines $needed "$usual" "$usual" "$usual" "$usual" "$usual" "100 $code_43 100"
done
expect 1 "more than one job is in view" read_lines 1 "100 $code_42 70 $code_43 100"

for bad in "100 $code_42" "100 0 100" -1 "$most 1 0"; do
  expect 1 "pass 3 isn't a valid sweep" read_lines 1 "$usual" "" "100 $code_43 100" "$bad"
done

# A code that an offset has moved is read between its own margins.
expect 0 "1 of 1 passes
TEE-1234" read_lines 1 "58 $(widths_of TEE-1234 50000 85 250 -12) 82"

# The speck size is 0 unless it's given.
expect 0 "1 of 1 passes
42" read_lines "1 1" "60 1 39 $code_42 100"
expect 1 "too few passes show a job: 0 of the 1 needed" read_lines 1 "60 1 39 $code_42 100"

# A line may end in CR LF, or in nothing, and one of just white space is blank.
expect 0 "2 of 2 passes
42" with_input "$usual\r\n \t\r\n\t$usual" dist/label read 2

# Any white space parts the widths, but only a newline ends a pass.
expect 0 "1 of 1 passes
42" with_input '9 +2 01 1 2 3 2 1\t1 2 1 3 3\v1 3 2 1 3 1\f2 3 3 1 1 1 2 9' dist/label read 1
expect 1 "pass 2 isn't a valid sweep" \
  with_input '9 2 1 1 2 3 2\n1 1 2 1 3 3 1 3 2 1 3 1 2 3 3 1 1 1 2 9' dist/label read 1

# Bad arguments or input.
expect 2 "'two' $not_a_number" read_lines two "$usual"
expect 2 "'0.5' $not_a_number" read_lines "1 0.5" "$usual"
expect 2 "'x' $not_a_number" read_lines 0 "$usual" -1 "100 x 100"
expect 2 "'${most}0' $not_a_number" read_lines 1 "${most}0"
expect 2 "$usage" dist/label read
expect 2 "$usage" dist/label read 1 0 0
expect 2 "$has_zero_byte" with_input "$usual\000junk\n" dist/label read 1

# A zero byte comes before a bad number anywhere in the same line.
expect 2 "$has_zero_byte" with_input 'x\0\n' dist/label read 1
expect 2 "$has_zero_byte" with_input 'x 2\0 1\n' dist/label read 1
expect 2 "'x' $not_a_number" with_input 'x\n2\0 1\n' dist/label read 1

# Input that couldn't all be read isn't passed off as passes, and lost output is reported.
expect 3 "$is_a_folder" from_folder dist/label read 1
expect 3 "$no_space" to_full_disk read_lines 1 "$usual"
