# Notes

## Rules that must always hold
1. The render list has every frame that the final cut samples, the spare frames at each cut, and no other. It never asks for a frame that a shot doesn't have.
2. A frame is rounded only once, after all the speed changes are combined.
3. Reversing a clip twice gives exactly its original frames.
4. The comparison names every frame that's in only one of the two lists, and no other. It never calls a stray needless.
5. Each timecode is counted as it's written, drop-frame or non-drop, and no in point or out point is measured against one of the other kind. A cut list in which each shot and sequence keeps to one kind is never refused as a mix.
6. Each frame of the render list is either rendered or printed by `list --rendered`, never both. Add that output to the rendered list, and nothing is left to render, and there are no holes.
7. A frame of the final cut is in a hole exactly when the frame that it shows isn't rendered. `final at` only changes how the holes' timecodes are written.
8. A retake changes nothing about a frame that it doesn't name, and never makes `list` print a frame that isn't in the render list.
9. A line whose first word is `retake` is refused, or else is a retake whose ranges each name at least one frame of a shot. The one exception is a line that gives ranges for a shot called `retake`.
10. A path counts for one shot at most: the declared shot with the longest name that fits, whatever order they're declared in.

## Other rules
These are the ones that neither SPEC.md nor README.md gives.

### What's on screen
- Each clip of the final cut opens on its in point unless it's reversed, and fills every frame that starts before it ends. So ten frames at 200% show 0, 2, 4, 6 and 8, and reversed they show 9, 7, 5, 3 and 1. A clip inside a sequence can start between two frames, and so may open later than its in point.
- The two ends of the final cut count as cuts.
- Spare frames are counted in frames of the shot, whatever its speed. They go below the lowest and above the highest frame that's shown between two cuts. The gaps that a fast clip skips aren't filled.
- A clip that's too brief to be sampled gets no frames, not even spare ones.

### Cut lists
- A name is one word, and has to be declared before it's used. A cut list has one rate.
- A cut list is UTF-8, and its lines end with LF or CR LF. A comment that runs on past any other line break is refused.
- If a sequence ends partway through a frame, an out point just after that frame means its end. A later out point, or a hold past the end of its clip, is refused, even if the old mapping's rounding made room for it.
- Timecodes don't wrap at midnight, so an in or out point after midnight is refused.
- `final at` is read like any other timecode, so it needs a rate line before it, and its hours stop at 23. Its kind needn't match any shot's or sequence's.
- A speed is above 0, and is taken as written, so 33.33% isn't 1/3.

### Rendered lists
- A step needs a range, so `5x2` is refused, but it may be of any size. An extension's letters and digits are ASCII.
- A name can't have a control character, even a stray's or a retake's. A path can't have a line break, and a `#` in it starts a comment. One with a space in its name, such as `out/chase copy.1025.exr`, is refused, and isn't a stray.
- A byte order mark at the start of the file is dropped, unless it begins a shot's name there, as `list` would print it.
- A sequence's name is no shot's, so its frames are strays, and its retakes are refused.
- `compare` counts each stray once, however often it's named. The part of a retake's range that's outside its shot doesn't take back a stray. It names it once more, which counts toward the limit on strays.

### Answers and errors
- Shots are listed in the order that they're declared, and one with no frames is left out.
- The old mapping samples the same instant and adds spare frames by the same rule, so each difference comes from its rounding or its floating point. `compare` exits with 2 if the old mapping reports an error, but with 101 if its process is killed.
- Of several errors, a mistake in the cut list is reported first, then the lack of a rate for `holes`, then a rendered list that can't be read or isn't UTF-8, and then its first bad line.
- A clip whose points mix kinds is reported as that, rather than as out of order or outside its shot. If either point isn't a timecode at the list's rate, that's reported instead.

### Sizes
- Frame numbers run from 0 to 999,999,999. The final cut, a hold and `--spare` are each at most 5,184,000 frames, which is the day that timecodes can count at 60 a second. Each number in a speed has at most 5,000 digits.
- No list is refused just for being slow. Nothing limits a cut list's nesting, its speeds or its spare frames in total, or the rendered frames that are inside their shots.
