# retime

`retime` tells an animation studio which frames of each shot to render, after editors have sped shots up, reversed them, held them and nested the results. If you tell it which frames you already have, it says what's left to render, and which parts of the cut won't play.

It replaces the mapping in an old Python module, legacy/framemap.py, which rounds at every step. `retime` uses exact fractions and rounds once, and it can show which frames the old mapping rendered needlessly or never rendered at all. It still reads every timecode with the old module.

It's proved that the render list has every frame that the final cut shows. Reading your files is mostly only tested. [What's proved](#whats-proved) and [What's only tested](#whats-only-tested) have the details. Read [Limits](#limits) before you delete any renders.

## Making a render list

Building the program takes Stet, Python 3.11 or later and a C compiler. Ship the whole of out/, which has the Python in it.

    stet release -o out/retime

You describe the edit in a *cut list*. This one is examples/trailer.cut.

    rate 24
    shot chase 1001-1120 at 01:00:00:00
    shot fall 1001-1048
    shot wave 1001-1024

    sequence flashback
      clip chase 01:00:01:00 01:00:03:00 speed 200%
      clip fall reverse speed 4/3

    final
      clip wave hold 00:00:00:12 for 6
      clip flashback speed 1.5

It declares three shots and their frame numbers, at 24 frames a second. The sequence `flashback` plays two seconds of the chase at double speed, and then the fall, backward and a third faster. The final cut plays the wave, frozen halfway for 6 extra frames, and then the flashback at one and a half times its speed.

`list` prints the *render list*, which has the frames that are on screen and some spare frames on each side of every cut. There are 8 of those, unless `--spare` says otherwise. In a range, `x3` means every third frame.

    $ out/retime list examples/trailer.cut --spare 2
    chase 1023-1025,1028-1067x3,1070-1072
    fall 1001-1002,1004-1048x2
    wave 1001-1024

`compare` sets that list against the one that the old module makes from the same cut list.

    $ out/retime compare examples/trailer.cut --spare 2
    never rendered, on screen: 18 frames
      chase 1028-1064x6
      fall 1006-1046x4
    never rendered, spare: 1 frame
      chase 1072
    rendered needlessly: 20 frames
      chase 1027-1069x6
      fall 1003-1047x4

`frames` prints a line such as `30 chase 1025` for each frame of the final cut, counted from 0.

The exit code is 1 if `compare` finds a difference, and 2 for an error, such as a mistake in the cut list. Giving an option more than once is refused, even with the same value.

## Cut lists

A cut list has five kinds of line.

| Line | Meaning |
|-|-|
| `rate RATE` | The timecodes' rate: 23.976, 24, 25, 29.97, 30, 48, 50, 59.94 or 60. At 29.97 and 59.94, `HH:MM:SS;FF` is drop-frame. |
| `shot NAME FIRST-LAST [at TIMECODE]` | A shot's frames, and the timecode of the first, which is 00:00:00:00 by default. |
| `sequence NAME` | The clips below, one after another, which later clips can use like a shot. Its timecodes start at 00:00:00:00. |
| `final [at TIMECODE]` | The clips below are the final cut. `holes` counts from this timecode, in its kind, and on past 23 hours. It's 00:00:00:00, non-drop, by default. |
| `clip NAME [IN OUT] [RETIME]...` | All of a shot or a sequence, or the part from IN up to, but not including, OUT. |

Retimes apply from left to right. `#` starts a comment. It's refused in a name, or right after one with no space between.

| Retime | Meaning |
|-|-|
| `speed 150%`, `speed 1.5`, `speed 3/2` | Plays faster or slower. |
| `reverse` | Plays backward. |
| `hold TIMECODE for FRAMES` | Freezes the picture for that many extra frames. The timecode counts from the start of the clip, as retimed so far. |

A speed of 10 or more needs a `%` or a `/`, even in a clip that the final cut never uses:

    retime: line 7: a speed of 10 or more has to be written as 200% or 200/1

### Drop-frame and non-drop

Each shot and each sequence has one kind of timecode. A shot's `at` sets it. For a shot with no `at`, and for a sequence, the first in point that's written for it sets it. Every in point and out point on that shot or sequence has to be of that kind, even in a clip that the final cut never uses, and even where both kinds would count the same frame. Otherwise the cut list is refused at the first timecode that disagrees:

    retime: line 4: 01:00:00:00 is non-drop, but has to be drop-frame like 01:00:00;00 on line 2

Different shots and sequences may differ in kind, and a sequence needn't match the shots in it. A hold's timecode may be of either kind, and is counted as it's written.

## Rendering only what's missing

A *rendered list* names the frames that you have, as ranges or as the paths of their files. With `--rendered FILE`, `list` prints only what's left to render, and `compare` uses that file in place of the old mapping. A fourth command, `holes`, prints the parts of the cut that won't play, and exits with 1 if there are any.

### A recut

Say that the trailer has been rendered. Its render list then serves as a rendered list.

    $ out/retime list examples/trailer.cut --spare 2 > done.txt

In examples/recut.cut, the editor has trimmed the wave, dropped its hold and made the chase longer. `holes` says which parts won't play.

    $ out/retime holes examples/recut.cut --rendered done.txt
    01:00:01:10 01:00:01:14 chase 1073-1082x3

Each line has a stretch's in and out points in the final cut, its shot, and the frames that it lacks. The out point is the first frame after the stretch. A stretch ends at a rendered frame and at every cut, at any depth, but not at a hold. `holes` needs a cut list with a rate, and takes no `--spare`.

`list` prints what's left to render. Spare frames are still worked out from the whole cut.

    $ out/retime list examples/recut.cut --rendered done.txt --spare 2 > todo.txt
    $ cat todo.txt
    chase 1073-1079x3,1082-1084

Once those are rendered, add them to the list. Nothing is left, and there are no holes.

    $ cat todo.txt >> done.txt
    $ out/retime list examples/recut.cut --rendered done.txt --spare 2
    $ out/retime holes examples/recut.cut --rendered done.txt

`compare` shows what the recut no longer needs. Its fourth heading is for *strays*, which are frames whose name is no shot's, or that are outside their shot.

    $ out/retime compare examples/recut.cut --rendered done.txt --spare 2
    never rendered, on screen: 0 frames
    never rendered, spare: 0 frames
    rendered needlessly: 6 frames
      chase 1071-1072
      wave 1001-1004
    not in any shot: 0 frames

### A retake

Part of the chase is turned down. One more line takes back its renders, so it won't play, and it's to be rendered again.

    $ echo "retake chase 1028-1040,1055  # flicker" >> done.txt
    $ out/retime holes examples/recut.cut --rendered done.txt
    01:00:00:19 01:00:01:00 chase 1028-1040x3
    01:00:01:04 01:00:01:05 chase 1055
    $ out/retime list examples/recut.cut --rendered done.txt --spare 2 > todo.txt
    $ cat todo.txt
    chase 1028-1040x3,1055

`list` only prints the frames that the cut needs. `compare` calls those never rendered, and doesn't call the others needless.

A retake is refused if its name isn't a shot's, or if one of its ranges has no frame of that shot.

    retime: "done.txt": line 4: no shot is named chsae

**A retake only takes back the lines above it.** So add it at the end, and add the new renders below it.

    $ cat todo.txt >> done.txt
    $ out/retime list examples/recut.cut --rendered done.txt --spare 2

## Rendered lists

A rendered list has three kinds of line.

| Line | Meaning |
|-|-|
| `chase 1001-1010,1012-1021x4` | A name and its ranges, as `list` prints them. A range may end between steps. |
| `my show/v2/chase.1025.exr` | One frame's path, as `find renders -type f -name '*.exr'` prints it. It ends with `NAME.NUMBER.EXTENSION`. The name is one word, which may have dots and slashes, and the extension is letters and digits. |
| `retake chase 1028-1040,1055` | Takes back every render of these frames on the lines above, by ranges or by paths. They needn't have been rendered. Each range has to name a frame of the shot, and the rest of it is strays. |

A path belongs to the shot with the longest name that comes right before `.NUMBER.EXTENSION`, and that begins at the path's start or just after a `/`. So with shots `chase` and `ep2/chase`, `renders/ep2/chase.1.exr` counts for `ep2/chase` alone, while `step2/chase.1.exr` and `ep2/v1/chase.1.exr` count for `chase`. If that shot lacks the frame, it's a stray under that shot's name. If no shot fits, it's a stray under the name after the last `/`.

A retake is always three words. `retake 1-6` names renders if a shot is called `retake`, and is refused otherwise. A line whose first word is `retake` is never a path, so `retake out/chase.1028.exr` is refused. Write a folder such as `retake shots` as `./retake shots/`. `retake/wave.2.exr` and `retake.10.exr` are paths.

Frame numbers run from 0 to 999,999,999, and may have leading zeros. Lines may repeat and overlap, and their order only matters around a retake. Indents, blank lines, comments, encoding and line ends are as in a cut list, and an empty file means that nothing is rendered.

Any other line is refused, as is a downward range, a step of 0, or a list with more than 5,184,000 strays, counting repeats:

    retime: "done.txt": line 3: the range 9-6 runs downward

## Limits

### In a cut list

- Nothing is rounded inside a sequence, so a clip there may start between two frames and never show its first. Trimming one fast clip can then change every frame of the next. With two shots of frames 1-10, a sequence of `clip a speed 3` and `clip b speed 2` shows `b 2-10x2`. Make `a` a frame shorter, and it shows `b 1-9x2`.
- Reversing a fast clip may show frames that it skipped going forward.
- A missing `%` below 10 can't be noticed, so `speed 5`, typed for `speed 5%`, plays five times as fast.
- A slip between `:` and `;` can't be noticed in a hold, or where all of a shot's or a sequence's timecodes have it.

### In a rendered list

- **A frame that's named counts as rendered until a retake, whatever its file holds.** The files are never opened, so one that's empty, damaged, deleted or from an older version of the shot counts too.
- Any extension counts as a render, even `.log`. So have `find` pick only pictures, as `find renders -type f -name '*.exr'` does.
- The last line needs its line end before `>>` adds to the file. Otherwise a comment on that line swallows the retake that you add.
- Only the exact word `retake` makes a retake. `Retake out/chase.1028.exr` is a path, which says that the frame is rendered. So is that line in lower case after a byte order mark in the middle of the file, as joining files with `cat` can leave.
- Don't sort a list that has retakes. A path below a retake counts as a new render, so move the files that were turned down before you add another `find`.
- A shot's retakes have to go when the shot leaves the cut list, or is renumbered away from them. Otherwise the rendered list is refused.
- Only declared shots compete for a path. So while the list has paths of `ep2/chase`, keep its `shot` line, or they'll count for `chase`.

### In a comparison

- **`rendered needlessly` is only right for the `--spare` that you rendered with, and for a whole cut list.** With a smaller `--spare`, or a cut list that has lost its last lines, it names frames that you still want. Check both before you delete by it.
- If the old mapping's process is killed, `compare` exits with 101 and prints no answer.

### Time and memory

A feature with 3,000 different speeds takes under a second, but some things cost more than their size suggests:

- Time grows with the square of the holds on one clip, so 4,000 take 10 s. It grows faster still with speeds that alternate with reverses, where 800 of each take 5 s.
- Time and memory grow with the square of the different speeds in one sequence. 6,000 of 16 digits each take 9 s and 950 MB.
- Cutting up such a sequence and retiming the pieces costs more. Cut a reel of 3,000 speeds into 3,000 pieces in a second sequence, each with its own speed and half of them reversed, and play that with `reverse speed 25/24`. With speeds of 16 digits, `list` takes 60 s. With speeds like `123.45%`, it takes 2 s.
- The old mapping's time grows with the cut's length times its depth. `compare` takes 15 s for a two-hour cut that's nested 300 deep, and 132 s for the longest cut nested 70 deep. `list` takes under a second for each.
- Spare frames are counted one by one at each cut. `--spare 100000` takes 18 s for 3,000 cuts of one very long shot.
- `compare --rendered` holds each different rendered frame in memory, even one that's taken back. 50 million take 16 s and 6 GB, so a range that covers a shot of a billion frames runs out. `list` and `holes` don't count out such a range, and 200,000 paths take any of the three under a second.
- With 2,000 retakes among those paths, it's still under a second. If each has a different range of some 100,000 frames or more, it can take 2 to 5 s. Sending back all of the longest cut takes 5 s and 1.5 GB.

## What's proved

These rules hold for any nesting of trims, speeds, reverses, holds and sequences, right through to the text that's printed. Three things apply to them all:

- Reading your files is only tested, apart from the three rules under "Reading a rendered list". The other proofs start from what was read.
- "Rendered" means that the rendered list says so, and not that there's a good file.
- The rules about frames cover runs that finish without an error. No proof rules out a crash, or running out of memory.

### What's on screen

- **Rounding happens once.** Each frame of the final cut shows the shot's frame that's playing at the instant it starts, worked out exactly through every retime. Each clip of the final cut starts on a whole frame, but a clip inside a sequence needn't.
- **Each retime shows the right frames, for the right length of time.** A trim starts at its in point, a speed steps through its source at that rate, a reverse plays from the end, and a hold repeats the frame that it names. A line's retimes apply from left to right, and a sequence plays each of its clips in full, in order. All of that is before rounding, so a clip inside a sequence may not show its first frame.
- **Reversing a clip twice gives exactly its original frames,** in the same order.
- `frames` prints each frame of the final cut once, in order.

### What to render

- **Every frame that the final cut samples is in the render list.**
- **The list has the spare frames at each cut, and no other frame that's off screen,** for any `--spare`. There's a cut wherever one clip line gives way to another on screen, at any depth. A hold neither adds nor hides one.
- No frame in the list is outside its shot, or more than `--spare` from one that's on screen.
- `list` prints exactly the list's frames, less any that are rendered, each after its own shot's name. A range runs upward, and holds both of its ends.

### What's been rendered

- A range or a path marks just the frames that it names as rendered. Those that aren't in any shot become strays, as does the part of a retake that's outside its shot.
- **A retake takes back just the frames that it names,** however often they were rendered, until a later range or path names them again. It never makes `list` print a frame that isn't in the render list.
- **A frame of the final cut is in a hole exactly when the frame that it shows isn't rendered.** `holes` prints them in playing order, each with its timecodes and just the frames that it lacks. No hole has a cut inside it, and two only meet at a cut. It exits with 0 if every frame on screen is rendered, and else with 1.
- `compare` prints exactly the frames in which the render list differs from the old module's lists, or from `--rendered`, each under the right heading and name. With `--rendered`, it then prints exactly the strays. It exits with 1 if it prints any frame, and else with 0.
- `compare` never calls a frame needless if it's on screen or a stray.

### Reading a rendered list

- **A line whose first word is `retake` is never read as a render,** unless its only other word is ranges, and a shot is called `retake`. Splitting the file into lines, and acting on each as it was read, is only tested.
- **In a list that's accepted, each range of a retake names at least one frame of a shot.** That a good retake is accepted is only tested.
- Of the shots' names that come right before a path's number, and begin at its start or just after a `/`, the longest is found, whatever their order. Finding the number, and counting the path for that shot alone, is only tested.

### Timecodes and errors

- Where an in point is measured from a shot's `at`, or an out point from an in point, drop-frame is never set against non-drop. Picking those timecodes from the line, and telling their kinds, is only tested.
- A command that refuses a file, or can't read it, exits with 2. So does a `compare` that reports that the old mapping failed.
- Only a `compare` with no `--rendered` runs the old mapping.

## What's only tested

- Tests cover reading the command line and the cut list, including repeated options, timecodes, speeds and which name goes with which shot. Generated edits are written out at every rate, with `at` and drop-frame, and have to read back the same. Then each speed loses its `%`, and has to be refused just if it's 10 or more.
- They cover the rest of reading a rendered list, including which name goes with which shot, that the lines are taken in order, and the limit on strays. Generated paths are tried on shots whose names end one another. It's only tested that `list`'s output reads back, and leaves nothing to render, and that a shot or a folder may be called `retake`.
- They check that holes' timecodes count from `final at`, at the list's rate and in the right kind. Counting on from there is proved.
- They check that all the clips of a shot or a sequence keep to one kind of timecode. Generated edits are written with a kind for each, and have to read back the same. Then one timecode or several slip to the other kind, and any mix has to be refused at the first that disagrees.
- They check that a valid cut list is accepted, and that one that's too long is refused. They also check the messages for errors, and the exit codes for a bad command line or a closed pipe.
- They check that nesting has no limit. Each kind is run 300,000 deep.
- They check the layout of what's printed: that a shot, a stray's name or a hole has just one line, and that names and ranges come out in order, with no range printed twice.
- All of the Python is only tested. The old mapping is compared with a model of its rounding, on generated nested edits and on every whole percentage from 10% to 300%.

All four commands also run on generated cut lists and rendered lists, and what they print is compared with slow models. A feature-length edit is compared with Python's own fractions.

## What's checked at run time

Reducing a fraction relies on a library's greatest common divisor, so each call checks that it divides evenly.
