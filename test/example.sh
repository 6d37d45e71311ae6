#!/bin/sh
# Checks the example, a real curses program, and expects just the faults that it was given.
set -eu
example=$(dirname "$0")/../example

code=0
"$PROGRAM" "$example/claims.plan" --report report.html > out || code=$?
diff "$example/expected.txt" out
test "$code" = 1

# There are six steps in four languages.
test "$(grep -o '<figure>' report.html | wc -l)" = 24
grep -qF '<span class="untranslated">Selbstbehalt</span>' report.html
