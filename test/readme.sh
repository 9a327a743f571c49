#!/bin/sh
# Runs the examples in README.md as they're written there. It starts in the package's folder.
set -eu

# The examples build in dist/, as test/hosts.sh does at the same time, so they get their own copy.
work=$(mktemp -d)
trap 'rm -rf "$work"' EXIT
cp -R README.md ./*.stet proofs hosts "$work"
cd "$work"

# Prints what's inside the README's code blocks in one language.
block() { sed -n "/^\`\`\`$1\$/,/^\`\`\`\$/{/^\`\`\`/!p;}" README.md; }

# In the shell example, each line that's just a comment is a line that the commands print.
block sh > try.sh
sed -n 's/^# //p' try.sh > wanted
[ -s wanted ] || { echo "README.md has no shell example that shows its output"; exit 1; }
sed '/^stet /s/ *#.*/ >\&2/' try.sh | sh -eu > gave
diff -u wanted gave

block c > example.c
cc -O2 -Wall -Wextra -Werror -iquote dist/c example.c dist/c/libshirtcode.a -pthread -o example
./example > gave
printf TEE-1234 | diff -u - gave
