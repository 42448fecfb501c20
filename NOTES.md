# Notes

## Open questions
SPEC.md is a brief, so these were decided without the owner.

- **What is a raw frame?** A binary PGM with one channel and whole-pixel offsets. Camera formats have to be converted first. Nothing knows about a colour mosaic, so an odd offset would mix its colours.
- **Which values are "extremes"?** A fixed number at each end of a pixel's usable values, 1 unless `--trim` says otherwise. A speck that stays on a pixel for more frames than that is only diluted.
- **How few is "too few"?** Fewer than `--min-frames` left after trimming, 1 by default. Just below saturation, the values that survive are the ones that noise made darker, so their average is slightly low. Raising `--min-frames` hands those pixels to a shorter exposure. Should the default be higher?
- **What is a burst?** All the frames with the same exposure time, whenever they were taken.

## Rules that must always hold
1. A saturated value never enters an average.
2. A position outside a shifted frame never enters an average.
3. Reordering the frames within a burst changes no output integer.
4. Each pixel comes from the longest exposure that has enough usable values there, and the map says how many were averaged. If no exposure has enough, the pixel is marked.
5. The result is exactly the one that a plain sort gives.
6. A speck that crosses a pixel in no more frames than are trimmed can't pull it outside the range of the clean frames, and light fainter than one count isn't rounded away.
7. A run never damages my frames, and never leaves half a result.
