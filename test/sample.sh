#!/bin/sh
# Runs the built program, with its Python module, on the sample.
set -e
here=$(dirname "$0")
cp -R "$here/../sample" .
"$PROGRAM" sample sample/rules.json > report
diff "$here/sample.out" report
"$PROGRAM" sample sample/rules.json --bulletin 2026-03 > bulletin
diff "$here/sample_bulletin.out" bulletin

# A report that can't be printed exits with 1.
status=0
"$PROGRAM" sample sample/rules.json >&- 2> error || status=$?
test "$status" = 1
grep -q "the report is incomplete" error
