# Notes

## Open questions about the spec
- Should a first word that only looks like `retake` be refused too? The ticket keeps the answers for all that it doesn't name. So `Retake out/chase.1028.exr` is still a path that says the frame is rendered, and so is that line with a byte order mark before `retake`, anywhere but at the file's start.
- Should the files of a shot that has left the cut list count for another? By rule 18, once `ep2/chase` is no longer declared, `renders/ep2/chase.1.exr` counts for `chase`. README.md says to keep its `shot` line.

## Rules that must always hold
1. Every frame that the final cut samples is in the render list.
2. A frame is rounded only once, after all the speed changes are combined.
3. Reversing a clip twice gives exactly its original frames.
4. We're never asked to render a frame that a shot doesn't have.
5. The render list has the spare frames at each cut, and no other frame that isn't on screen.
6. The comparison names every frame that's in only one of the two lists, and no other.
7. No in point or out point is ever measured against a timecode of the other kind, drop-frame or non-drop.
8. A cut list in which each shot and sequence keeps to one kind is never refused as a mix, and each of its timecodes is counted as it's written.
9. Each frame of the render list is either in the rendered list or printed by `list --rendered`, never both. Add that output to the rendered list, and nothing is left to render, and there are no holes.
10. A frame of the final cut is in a hole exactly when the frame that it shows isn't rendered.
11. A stray is never called needless.
12. `final at` only changes how holes' timecodes are written.
13. A retake changes nothing about a frame that it doesn't name.
14. A retake never makes `list` print a frame that isn't in the render list.
15. Every rendered list that was accepted before there were retakes gets the same answers, unless rule 16, 17 or 18 says otherwise.
16. A line whose first word is `retake` never says that a frame is rendered, unless it gives ranges for a shot of that name.
17. Each range of a retake names at least one frame of a shot, or the list is refused.
18. A path counts for one shot at most, the one with the longest name that fits, whatever order the shots are declared in.

## Other rules
- A frame of the final cut samples the instant at its start. So a clip opens on its in point, and ten frames at 200% show 0, 2, 4, 6 and 8. Reversed, they show 9, 7, 5, 3 and 1.
- Each clip of the final cut starts on a whole frame, and fills every frame that starts before it ends. Inside a sequence nothing is rounded, so a join can fall between two frames.
- If a sequence ends partway through a frame, an out point just after that frame means its end. A later out point, or a hold past the end of its clip, is refused, even if the old mapping's rounding made room for it.
- A cut is any change from one clip line to another, at any depth, and the two ends of the final cut. A hold isn't a cut.
- Spare frames are counted in frames of the shot, whatever its speed. They go below the lowest and above the highest frame that's shown between two cuts, and stop at the ends of the shot. The gaps that a fast clip skips aren't filled.
- A clip that's too brief to be sampled gets no frames, not even spare ones.
- Shots are listed in the order that they're declared, and one with no frames is left out.
- A name is one word, and has to be declared before it's used. A cut list has one rate.
- A cut list is UTF-8, and its lines end with LF or CR LF. A comment that runs on past any other line break is refused.
- A clip whose points mix kinds is reported as that, rather than as out of order or outside its shot. If either point isn't a timecode at the list's rate, that's reported instead.
- Timecodes don't wrap at midnight, so an in or out point after midnight is refused.
- A speed is above 0, and is taken as written, so 33.33% isn't 1/3. Each number in it has at most 5,000 digits.
- Frame numbers run from 0 to 999,999,999. The final cut, a hold and `--spare` are each at most 5,184,000 frames, which is the day that timecodes can count at 60 a second.
- No cut list is refused just for being slow. Nothing limits its nesting, its speeds or its spare frames in total, so an extreme one can be slow or run out of memory. README.md has figures.
- Without `--rendered`, the old render lists are worked out from the same cut list, by the old Python module.
- The old mapping samples the same instant and adds spare frames by the same rule, so each difference comes from its rounding or its floating point. If it fails, `compare` exits with 2.
- `final at` is read like any other timecode, so it needs a rate line before it, and its hours stop at 23. Its kind needn't match any shot's or sequence's.
- Of several errors, a mistake in the cut list is reported first, then the lack of a rate for `holes`, then a rendered list that can't be read or isn't UTF-8, and then its first bad line.
- In a rendered list, a step needs a range, so `5x2` is refused, but it may be of any size. An extension's letters and digits are ASCII.
- A name in a rendered list can't have a control character, even a stray's or a retake's. The name in a path can't have a space, so `out/chase copy.1025.exr` is refused, and isn't a stray. A path can't have a line break, and a `#` in it starts a comment.
- A byte order mark at the start of a rendered list is dropped, unless it begins a shot's name there, as `list` would print it.
- A sequence's name is no shot's, so its frames are strays, and its retakes are refused. The limit on strays counts repeats, but `compare` counts each frame once.
- The part of a retake's range that's outside its shot doesn't take back a stray. It names it once more, which counts toward the limit.
- Nothing limits the rendered frames that are inside their shots. `compare` holds each in memory, even one that's taken back, so it can run out on an extreme list. README.md has figures.
