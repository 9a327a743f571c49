#!/bin/sh
# Builds the library for C once, and runs the C tests and the tests of each of the small caller's
# commands. It starts in the package's folder.
set -eu

stet build --lib c shirtcode.stet -o dist/c
for program in label library_test; do
  cc -O2 -Wall -Wextra -Werror -iquote dist/c "hosts/c/$program.c" dist/c/libshirtcode.a -pthread -o "dist/$program"
done

dist/library_test
for command in print scan read; do sh -eu "test/hosts/$command.sh"; done
