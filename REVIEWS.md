# Reviews

## 2027-01-08, at 7c1df45

**No bug found.**

### What was tried

All of it ran through the built program.

- 1,383 random nested edits, each with a rendered list of ranges, paths and retakes, against a separate model in Python's fractions. They mixed rates, drop-frame, byte order marks, CR LF, and shots called `retake`, `010` and `x.1.exr`. `frames` agreed every time, and so did `list`, `compare` and `holes` with `--rendered`. The old mapping ran on each edit, but wasn't modelled.
- Some 55 odd or broken retakes, paths and speeds. A rendered list that's cut short, a pipe or a folder, `list` appending to its own input, and a full disk.
- The longest cut and the most strays, and one over each. The slowest run took 8 s. 2,000 nested shots with 1,200,000 paths and 2,000 retakes took 3 s.

### Gaps for the owner to decide

These follow a ticket, README.md, NOTES.md or a common convention, but could hurt a user. The worst come first. In 1 to 6, the cut is examples/trailer.cut, and done.txt starts as its `list`.

1. **A retake that ends in a path with a `/` says that the frame is rendered.** Add `retake out/chase.1028.exr`, or `retake chase 1028 see out/chase.1028.exr`. `list` and `holes` print nothing, and even `compare` exits with 0, so the frame that was turned down stays in. The ticket refuses anything more on a retake's line, but also keeps the answers for every list that was accepted, as these were. Should they be refused?
2. **A good retake can be undone with no new render.** After `retake chase 1028`, add a `find` that still sees `renders/chase.1028.exr`. Again no command reports anything. Moving the picture away, as README.md advises, isn't enough if `renders/chase.1028.log` stays, since any extension counts. Sorting the file undoes `retake wave 1005` too.
3. **A second `--rendered` silently replaces the first.** With `retake chase 1028` in retakes.txt, `holes --rendered retakes.txt --rendered done.txt` exits with 0. In the other order, `list` asks for the whole cut again. This one isn't documented. Should the repeat be refused?
4. **Only `compare` shows a mistyped retake.** `retake chsae 1028`, `retake 1028-1040`, `retake chase 28-40` and `retake flashback 1-10`, which names a sequence, all just add strays. `list` and `holes` print nothing, and exit with 0.
5. **A last line with no line end is trusted.** `chase 1025-1067x3`, cut short before its `x`, says that 43 frames are rendered, and not 15. And if that line has a comment, a retake added with `>>` becomes part of the comment, and is lost.
6. **A `#` in a folder's name can turn a path into a range.** `chase 1028 #old/fall.1001.exr` says that chase 1028 is rendered.
7. **Two edits that look alike can need different frames.** Ten frames at `speed 2` need `1-9x2`, but at `speed 2 reverse` they need `2-10x2`, so reversing a rendered clip means rendering all of it again. Three ten-frame clips at `speed 3` last 12 frames in the final cut, but 10 inside a sequence, which moves the timecodes of later holes.

The gaps that earlier tickets accepted are still there. At 29.97, a clip from `00:10:00:00` that was meant as drop-frame is 18 frames off, with no warning. 3,600 holds on one clip took `list` 17 s and `compare` 33 s. `compare` took 10 s and 2.7 GB for a rendered range of 20 million frames.

## 2027-01-08, second review, at 2d78c95

**No bug found.** This one looked at the cut list, the Python and the shipped program.

### What was tried

- `compare` on 3,000 random nested edits, against separate models of both the exact mapping and the old one. It agreed every time, including the 1,264 where the two render lists differ.
- In and out points and holes' timecodes on both sides of every minute of the day, at all nine rates and both drop-frame ones, against a clock that counts labels one by one.
- Some 70 odd speeds, names and lines, 2,000 damaged copies of examples/trailer.cut, that file cut short at every byte, and some 20 odd command lines. None crashed.
- The release when it's moved, linked or missing its Python, with no environment, among decoy Python modules, and 40 at once. A cut list replaced during a run.
- A million clips, 100,000 shots, a million strays' names, 2 million ranges on one line, and 40 million frames back from Python. The slowest took 26 s.

### More gaps for the owner to decide

The worst come first. The seven above are still open.

1. **A speed that lacks its `%` is taken as written.** In examples/trailer.cut, type `speed 200` for `speed 200%`. `list` prints `chase 1017-1033`, so most of the chase is never rendered. Once that list is rendered, `holes` exits with 0. Should a bare speed that large be refused?
2. **`rendered needlessly` can name frames that are still wanted.** Render the trailer with `--spare 12`, and forget that option on `compare --rendered`, and it names `chase 1013-1016,1079-1082`. A cut list that's cut short can be accepted too. Without the trailer's last line, all 57 frames of its usual list for the chase and the fall are called needless. Someone who deletes by that heading would lose renders.
3. **A shot may have a `/` in its name, but no path can name it.** With shots `chase` and `ep2/chase`, the path `renders/ep2/chase.1.exr` counts for `chase`. So `holes` misses that hole in `chase`, `list` keeps asking for `ep2/chase`, and there's no stray.
4. **A small edit can change all the frames of another shot.** Take two shots of frames 1-10, and a sequence of `clip a speed 3` and `clip b speed 2`. It needs `b 2-10x2`, and never shows b's first frame, though NOTES.md says that a clip opens on its in point. Make `a` a frame shorter, and it needs `b 1-9x2`. This follows from not rounding inside a sequence, like 7 above.
5. **If the old mapping's process is killed, `compare` panics and exits with 101.** NOTES.md says 2 if the old mapping fails. It prints no answer, and it took a `kill -9` from outside. No input that was tried caused it.
6. **Two slow cases aren't in README.md's figures.**
   - Cut a reel of 3,000 speeds into 3,000 pieces in a second sequence, each with its own speed and half of them reversed, and play that with `reverse speed 25/24`. With speeds of 16 digits, `list` takes 60 s. Written like `123.45%`, they take 2 s.
   - The old mapping's time grows with the cut's length times its depth. A two-hour cut nested 300 deep took `compare` 15 s, and the longest cut nested 70 deep took 132 s. `list` took under a second for each.
