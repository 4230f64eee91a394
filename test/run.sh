#!/bin/sh
# Runs the built program, with the Python that ships beside it, on README.md's example.
set -eu
example="$(dirname "$0")/../examples/trailer.cut"

"$PROGRAM" frames "$example" > out
test "$(wc -l < out)" -eq 70
test "$(sed -n 31p out)" = "30 chase 1025"

"$PROGRAM" list "$example" --spare 2 > out
diff - out <<END
chase 1023-1025,1028-1067x3,1070-1072
fall 1001-1002,1004-1048x2
wave 1001-1024
END

code=0
"$PROGRAM" compare "$example" --spare 2 > out || code=$?
test "$code" -eq 1
diff - out <<END
never rendered, on screen: 18 frames
  chase 1028-1064x6
  fall 1006-1046x4
never rendered, spare: 1 frame
  chase 1072
rendered needlessly: 20 frames
  chase 1027-1069x6
  fall 1003-1047x4
END
