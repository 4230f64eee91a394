# Notes

## Open questions about the spec
- **Which instant does a frame of the final cut sample?** The spec doesn't say. Here it's the very start of the frame, so a clip opens on its in point, and ten frames at 200% show 0, 2, 4, 6 and 8. Reversed, they show 9, 7, 5, 3 and 1. An editing system that samples mid-frame, or blends frames, would need other frames.
- **Are spare frames counted in the shot or in the final cut?** Here they're frames of the shot, whatever its speed.
- **Where do the old render lists come from?** Here the old Python module works them out from the same cut list.

## Rules that must always hold
1. Every frame that the final cut samples is in the render list.
2. A frame is rounded only once, after all the speed changes are combined.
3. Reversing a clip twice gives exactly its original frames.
4. We're never asked to render a frame that a shot doesn't have.
5. The render list has the spare frames at each cut, and no other frame that isn't on screen.
6. The comparison names every frame that's in only one of the two lists, and no other.
