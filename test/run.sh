#!/bin/sh
# Runs the built program, with the Python that ships beside it, on README.md's examples.
set -eu
example="$(dirname "$0")/../examples/trailer.cut"
recut="$(dirname "$0")/../examples/recut.cut"

"$PROGRAM" frames "$example" > out
test "$(wc -l < out)" -eq 70
test "$(sed -n 31p out)" = "30 chase 1025"

"$PROGRAM" list "$example" --spare 2 > out
diff - out <<END
chase 1023-1025,1028-1067x3,1070-1072
fall 1001-1002,1004-1048x2
wave 1001-1024
END

code=0
"$PROGRAM" compare "$example" --spare 2 > out || code=$?
test "$code" -eq 1
diff - out <<END
never rendered, on screen: 18 frames
  chase 1028-1064x6
  fall 1006-1046x4
never rendered, spare: 1 frame
  chase 1072
rendered needlessly: 20 frames
  chase 1027-1069x6
  fall 1003-1047x4
END

"$PROGRAM" list "$example" --spare 2 > done.txt
code=0
"$PROGRAM" holes "$recut" --rendered done.txt > out || code=$?
test "$code" -eq 1
echo "01:00:01:10 01:00:01:14 chase 1073-1082x3" | diff - out

"$PROGRAM" list "$recut" --rendered done.txt --spare 2 > todo.txt
echo "chase 1073-1079x3,1082-1084" | diff - todo.txt

cat todo.txt >> done.txt
"$PROGRAM" list "$recut" --rendered done.txt --spare 2 > out
"$PROGRAM" holes "$recut" --rendered done.txt >> out
test ! -s out

code=0
"$PROGRAM" compare "$recut" --rendered done.txt --spare 2 > out || code=$?
test "$code" -eq 1
diff - out <<END
never rendered, on screen: 0 frames
never rendered, spare: 0 frames
rendered needlessly: 6 frames
  chase 1071-1072
  wave 1001-1004
not in any shot: 0 frames
END

echo "retake chase 1028-1040,1055  # flicker" >> done.txt
code=0
"$PROGRAM" holes "$recut" --rendered done.txt > out || code=$?
test "$code" -eq 1
diff - out <<END
01:00:00:19 01:00:01:00 chase 1028-1040x3
01:00:01:04 01:00:01:05 chase 1055
END

"$PROGRAM" list "$recut" --rendered done.txt --spare 2 > todo.txt
echo "chase 1028-1040x3,1055" | diff - todo.txt

cat todo.txt >> done.txt
"$PROGRAM" list "$recut" --rendered done.txt --spare 2 > out
test ! -s out
