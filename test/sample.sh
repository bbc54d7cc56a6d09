#!/bin/sh
# Runs the built program, with its Python module, on the sample.
set -e
here=$(dirname "$0")
cp -R "$here/../sample" .
"$PROGRAM" sample sample/rules.json > report
diff "$here/sample.out" report
