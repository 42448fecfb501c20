# Reviews

## 2027-01-08, of commit 1f1c30d
No wrong pixel, wrong grey, lost file or panic was found. There are two small bugs. Each stops the run with exit code 1, and changes no file.

### Tried
- 2,000 random expeditions against a plain version written from README.md, comparing every pixel, count and grey, and the summary's totals. They had 8 and 16 bits, bursts of 1 to 100, darks, flats, ties, offsets at the limits, and shuffled lists.
- About 90 names for the preview and OUT: odd bytes, 255 bytes, links, hard links, devices, pipes, each other's names, and a preview that's listed as a frame. About 45 odd lists.
- A failure or a kill at each file call of a run with a preview (2,296 runs), and low limits on open files and file size.
- During a 24-megapixel run: Ctrl-C, a touched frame, a removed draft, and another file put at the preview's name. Two runs at once, 25 times.
- 19,900 frames in a burst, 15,000 bursts, a frame one pixel wide, and one of 552 megapixels. The last was slowest, at 8 s. A burst of 32,767 is over this machine's limit on open files.

### Bugs
Both use the folder `in` of the ticket's first case, with three frames of 3 by 2.

1. **A frame that's listed as `./a.pgm` is refused, for a reason that isn't true.**
   - Input: change `a.pgm,1,0,0,light` to `./a.pgm,1,0,0,light`, as in a list made with `find . -name '*.pgm'`. Run `stacker in out.fits --saturation 122`.
   - Right: the same result as for `a.pgm`. README.md asks only for a PGM inside the folder, and NOTES.md refuses only a name that leads out of it.
   - Got: `stacker: frames.csv: "./a.pgm" isn't a path inside the folder, such as a.pgm or long/a.pgm`.
2. **Some previews that can't be saved aren't reported in one line that names them,** as the ticket and README.md say they are.
   - Input: `stacker in out.fits --saturation 122 --preview /dev/stdout > look.pgm`.
   - Right: one line that names /dev/stdout.
   - Got two: `A save was denied, because the path is a link that this program can't follow. Remove the link, or use the path of the file that it points to. (said once an hour)`, and then `stacker: /dev/stdout: access is denied`. So the user is told to remove /dev/stdout.
   - There can also be two lines if the limit on open files is reached at the preview. If the preview is a link to /proc/x, the line names /proc/x and not the link. If it's a link into a missing folder, as on an unplugged disk, the line says `access is denied`, where that path given directly gets `no such file or folder`.

### For the owner to decide
README.md or NOTES.md names each of these gaps. Each was tried, and could hurt a user.

- **An edited preview or result is replaced** if it kept its header. A preview with one pixel painted over lost that pixel at the next run. Should a run check that the file is still as it was saved?
- **A column headed `Kind` is ignored,** so darks are averaged in as lights. A light of 100 and a dark of 10 gave 55, where `kind` gives 90. An unnamed column does the same. Should such a list be refused?
- **A run without `--preview` leaves the old preview,** which then shows other settings than OUT's.
- **The preview's scale follows the longest listed exposure,** even one that gives no pixel. One stray 8 s frame among three of 1 s turned a grey of 60 into 90. So two previews compare only if their longest exposures are equal. Is that the fixed scale that the ticket wants?
- **A copy of a frame counts again.** Listing one let its speck past the trim, and turned a grey of 60 into 64.
- **Swapped bytes aren't noticed.** Under a 12-bit header, swapped values of 256 and 100 came out as 1 and marked.
- **An odd offset mixes a colour mosaic.** Columns of 40 and 100 in turn came out as 70.
- **A frame that changes during a run isn't noticed** if its size and modification time are kept.
- **A kill between the two renames leaves the new preview beside the old OUT.** So does a disk that starts failing there, and then the error names the preview, though OUT is the file that wasn't saved. No single failed call did this, and nor did two runs at once.
