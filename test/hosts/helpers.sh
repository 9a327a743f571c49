# What the tests of the small caller's commands share. test/hosts.sh builds it and runs them.

most=9223372036854775807
least=-9223372036854775808

usage="usage: label print JOB LABEL_WIDTH DOT_SIZE [NARROWEST_BAR [OFFSET]]
       label scan < WIDTHS
       label read PASSES_NEEDED [SPECK_SIZE] < PASSES"
not_a_number="isn't a whole number that fits in 64 bits"
has_zero_byte="the scan has a zero byte in it"
is_a_folder="can't read the scan: Is a directory"
no_space="can't write the output: No space left on device"

# expect STATUS OUTPUT COMMAND... The output is standard output and standard error together.
expect() {
  wanted="$1 $2"
  shift 2
  status=0
  output=$("$@" 2>&1) || status=$?
  [ "$status $output" = "$wanted" ] && return
  printf '%s\n  gave: %s\n  wanted: %s\n' "$*" "$status $output" "$wanted"
  exit 1
}

# Each of these runs a command with its input or its output somewhere else.
stdout_of() { "$@" 2> /dev/null; }
stderr_of() { "$@" 2>&1 > /dev/null; }
to_full_disk() { "$@" > /dev/full; }
from_folder() { "$@" < hosts; }

# with_input INPUT COMMAND... The input is written as for printf.
with_input() {
  input=$1
  shift
  printf -- "$input" | "$@"
}

# widths_of JOB LABEL_WIDTH DOT_SIZE [NARROWEST_BAR [OFFSET]]
widths_of() { dist/label print "$@" | tail -n 1; }
