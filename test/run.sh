#!/bin/sh
# Runs the built program, with the Python that ships beside it, on the example.
set -eu
example="$(dirname "$0")/../examples/trailer.cut"

"$PROGRAM" frames "$example" > out
test "$(wc -l < out)" -eq 105
test "$(sed -n 31p out)" = "30 chase 1025"
