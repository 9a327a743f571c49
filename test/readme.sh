#!/bin/sh
# Runs the examples in README.md as they're written there. It starts in the package's folder.
set -eu

# The examples build in dist/, as test/hosts.sh does at the same time, so they get their own copy.
work=$(mktemp -d)
trap 'rm -rf "$work"' EXIT
cp -R README.md ./*.stet specs proofs hosts "$work"
cd "$work"

# Prints what's inside the README's code blocks in one language.
block() { sed -n "/^\`\`\`$1\$/,/^\`\`\`\$/{/^\`\`\`/!p;}" README.md; }

# In the shell example, each line that's just a comment is a line that the commands print, on
# standard output or standard error. What the build prints is left out.
block sh > try.sh
sed -n 's/^# //p' try.sh > wanted
[ -s wanted ] || { echo "README.md has no shell example that shows its output"; exit 1; }
sed '/^stet /s/ *#.*/ >\&3 2>\&3/' try.sh | sh -eu 3>&2 > gave 2>&1 || { cat gave; exit 1; }
diff -u wanted gave

# check_c_example NUMBER OUTPUT. Each example ends with the brace that closes its main.
check_c_example() {
  block c | awk -v wanted="$1" 'ended + 1 == wanted { print } /^}$/ { ended++ }' > example.c
  cc -O2 -Wall -Wextra -Werror -iquote dist/c example.c dist/c/libshirtcode.a -pthread -o example
  ./example > gave
  printf %s "$2" | diff -u - gave
}

check_c_example 1 TEE-1234
check_c_example 2 "it only moved 2 dots"
check_c_example 3 "42 in 2 passes"
