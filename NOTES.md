# Notes

## Open questions about the spec
- **Which instant does a frame of the final cut sample?** The spec doesn't say. Here it's the very start of the frame, so a clip opens on its in point, and ten frames at 200% show 0, 2, 4, 6 and 8. Reversed, they show 9, 7, 5, 3 and 1. An editing system that samples mid-frame, or blends frames, would need other frames.
- **Are spare frames counted in the shot or in the final cut?** Here they're frames of the shot, whatever its speed.
- **Where do the old render lists come from?** Here the old Python module works them out from the same cut list.
- **May a cut list mix drop-frame and non-drop timecodes?** Here it may, and each is counted as it's written. So on a shot `at 01:00:00;00`, the in point `01:00:00:00` is 108 frames in. If that colon is a slip, the wrong frames are listed with no warning. The alternative is to refuse the mix.
- **May a shot's timecodes run past midnight?** Here they don't wrap, so an in or out point after midnight is refused.
- **How large can a cut list be?** Here nothing limits its nesting, its speeds or its spare frames in total, so an extreme one can be slow or run out of memory. README.md has figures. The alternative is to refuse it.

## Rules that must always hold
1. Every frame that the final cut samples is in the render list.
2. A frame is rounded only once, after all the speed changes are combined.
3. Reversing a clip twice gives exactly its original frames.
4. We're never asked to render a frame that a shot doesn't have.
5. The render list has the spare frames at each cut, and no other frame that isn't on screen.
6. The comparison names every frame that's in only one of the two lists, and no other.

## Other rules
- Each clip of the final cut starts on a whole frame, and fills every frame that starts before it ends. Inside a sequence nothing is rounded, so a join can fall between two frames.
- If a sequence ends partway through a frame, an out point just after that frame means its end. A later out point, or a hold past the end of its clip, is refused, even if the old mapping's rounding made room for it.
- A cut is any change from one clip line to another, at any depth, and the two ends of the final cut. A hold isn't a cut.
- Spare frames go below the lowest and above the highest frame that's shown between two cuts, and stop at the ends of the shot. The gaps that a fast clip skips aren't filled.
- A clip that's too brief to be sampled gets no frames, not even spare ones.
- Shots are listed in the order that they're declared, and one with no frames is left out.
- A name is one word, and has to be declared before it's used. A cut list has one rate.
- A cut list is UTF-8, and its lines end with LF or CR LF. A comment that runs on past any other line break is refused.
- A speed is above 0, and is taken as written, so 33.33% isn't 1/3. Each number in it has at most 5,000 digits.
- Frame numbers run from 0 to 999,999,999. The final cut, a hold and `--spare` are each at most 5,184,000 frames, which is the day that timecodes can count at 60 a second.
- The old mapping samples the same instant and adds spare frames by the same rule, so each difference comes from its rounding or its floating point. If it fails, `compare` exits with 2.
