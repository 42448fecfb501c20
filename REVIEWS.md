# Reviews

## 2027-01-08, of commit 1f1c30d
No wrong pixel, wrong grey, lost file or panic was found. There are two small bugs. Each stops the run with exit code 1, and changes no file.

### Tried
- 2,000 random expeditions against a plain version written from README.md, comparing every pixel, count and grey, and the summary's totals. They had 8 and 16 bits, bursts of 1 to 100, darks, flats, ties, offsets at the limits, and shuffled lists.
- About 90 names for the preview and OUT: odd bytes, 255 bytes, links, hard links, devices, pipes, each other's names, and a preview that's listed as a frame. About 45 odd lists.
- A failure or a kill at each file call of a run with a preview (2,296 runs), and low limits on open files and file size.
- During a 24-megapixel run: Ctrl-C, a touched frame, a removed draft, and another file put at the preview's name. Two runs at once, 25 times.
- 19,900 frames in a burst, 15,000 bursts, a frame one pixel wide, and one of 552 megapixels. The last was slowest, at 8 s. A burst of 32,767 is over this machine's limit on open files.

### Bugs
Both use the folder `in` of the ticket's first case, with three frames of 3 by 2.

1. **A frame that's listed as `./a.pgm` is refused, for a reason that isn't true.**
   - Input: change `a.pgm,1,0,0,light` to `./a.pgm,1,0,0,light`, as in a list made with `find . -name '*.pgm'`. Run `stacker in out.fits --saturation 122`.
   - Right: the same result as for `a.pgm`. README.md asks only for a PGM inside the folder, and NOTES.md refuses only a name that leads out of it.
   - Got: `stacker: frames.csv: "./a.pgm" isn't a path inside the folder, such as a.pgm or long/a.pgm`.
2. **Some previews that can't be saved aren't reported in one line that names them,** as the ticket and README.md say they are.
   - Input: `stacker in out.fits --saturation 122 --preview /dev/stdout > look.pgm`.
   - Right: one line that names /dev/stdout.
   - Got two: `A save was denied, because the path is a link that this program can't follow. Remove the link, or use the path of the file that it points to. (said once an hour)`, and then `stacker: /dev/stdout: access is denied`. So the user is told to remove /dev/stdout.
   - There can also be two lines if the limit on open files is reached at the preview. If the preview is a link to /proc/x, the line names /proc/x and not the link. If it's a link into a missing folder, as on an unplugged disk, the line says `access is denied`, where that path given directly gets `no such file or folder`.

### For the owner to decide
README.md or NOTES.md names each of these gaps. Each was tried, and could hurt a user.

- **An edited preview or result is replaced** if it kept its header. A preview with one pixel painted over lost that pixel at the next run. Should a run check that the file is still as it was saved?
- **A column headed `Kind` is ignored,** so darks are averaged in as lights. A light of 100 and a dark of 10 gave 55, where `kind` gives 90. An unnamed column does the same. Should such a list be refused?
- **A run without `--preview` leaves the old preview,** which then shows other settings than OUT's.
- **The preview's scale follows the longest listed exposure,** even one that gives no pixel. One stray 8 s frame among three of 1 s turned a grey of 60 into 90. So two previews compare only if their longest exposures are equal. Is that the fixed scale that the ticket wants?
- **A copy of a frame counts again.** Listing one let its speck past the trim, and turned a grey of 60 into 64.
- **Swapped bytes aren't noticed.** Under a 12-bit header, swapped values of 256 and 100 came out as 1 and marked.
- **An odd offset mixes a colour mosaic.** Columns of 40 and 100 in turn came out as 70.
- **A frame that changes during a run isn't noticed** if its size and modification time are kept.
- **A kill between the two renames leaves the new preview beside the old OUT.** So does a disk that starts failing there, and then the error names the preview, though OUT is the file that wasn't saved. No single failed call did this, and nor did two runs at once.

## 2027-01-08, a second look, of commit 5d71eff
This looked where the review above didn't, and the code is the same. No wrong pixel or grey for the frames that were read, lost file or panic was found. There are three more small bugs. The first question for the owner matters more than they do, since it changes the picture.

### Tried
- 845 random expeditions of up to 300,000 pixels, against a new plain version, comparing every pixel, count and grey, and the summary's totals. They had darks, flats, and saturated patches scattered across the bands. Each ran on 1 core, on 2 to 7, on 16 to 256, and under valgrind, which has no AVX-512.
- About 60 command lines, 45 spellings of exposures and offsets, 25 lists as spreadsheets and people write them, and 15 PGM headers.
- 24-megapixel frames with darks and flats that were partly or wholly out of the system's cache, and with as little as 300 MB of address space.
- During such a run: a frame replaced by a rename, the folder renamed, the list emptied, a dark touched, a link put at OUT, and permissions changed. Up to 12 overlapping runs were interrupted.
- One expedition inside another, links with `..` in linked folders, and the summary sent to OUT or the preview.
- 5,000 frames of 640 by 480 with a soft limit of 256 open files, 9,500 sets of darks, and 6,000 each of lights, darks and flats. None took over 2 s.

### Bugs
The first two need a run that's long enough to catch. They used 14 frames of 6000 by 4000, and `stacker in out.fits --saturation 50000 --preview look.pgm`.

1. **An interrupted run's hidden files stay for good, if it overlapped another run.**
   - Input: start the command, and suspend it once its two `.saving~` files are there. Start it again, and press Ctrl-C once there are four. Let the first finish. Then run it three more times, one after another.
   - Right: no hidden file is left. NOTES.md says "The next run with those names removes them."
   - Got: `.out.fits.d88db883e2be48a3-2.saving~` and `.look.pgm.43638d75b47b5b70-2.saving~` were still there, taking 264 MB. Twelve overlapping runs that were interrupted left 22 files, or 2.9 GB. A lone run's files are removed.
2. **Permissions that are changed during a run are silently put back.**
   - Input: with an earlier result and preview of mode 644, start the command. Once its `.saving~` files are there, run `chmod 600 out.fits look.pgm`.
   - Right: both end as 600. NOTES.md says "A file that's replaced keeps its permissions."
   - Got: exit code 0, and both are 644, so anyone can read them again.
3. **Two unnamed columns are refused if the list has spaces after its commas.**
   - Input: the header `file, exposure, dx, dy, , ` with a space at its end, and rows such as `a.pgm,1, 0, 0, , `.
   - Right: it stacks, as it does when the header ends in `dy,,`. NOTES.md says that spaces around cells are ignored, and that empty names can repeat.
   - Got: exit code 1, and `stacker: frames.csv: two columns have the same name, on line 1`.

### For the owner to decide
Each was tried, and ends with exit code 0. README.md or NOTES.md names or implies all but the first.

- **Ditto marks in a column of notes drop frames.** With this list, frames of 10, 20, 30, 40 and 50 gave 20 from one value, where plain notes give 30 from three:

      file,exposure,dx,dy,note
      a.pgm,1,0,0,cloud
      b.pgm,1,0,0,"
      c.pgm,1,0,0,"
      d.pgm,1,0,0,"
      e.pgm,1,0,0,"

  That's standard CSV, in which each pair of quotes makes one cell of two lines, so it isn't counted as a bug. But NOTES.md says that other columns are ignored, and the only sign is `3 frames` in the summary. An odd number of marks is refused. Should a cell that spans lines be refused too?
- **If only some exposures have darks, the others use `--black`, which is 0 unless it's given.** On a sensor with a level of 64, and darks for 1 s but not for 1/100 s, a pixel of 5,000 came out as 11,400, while the 1 s pixels were right. The only sign is `0 darks` in the summary. Should such a list need `--black`?
- **One time that's written two ways makes two bursts.** With six frames of `1/60` and three of `0.016666667`, the three gave the pixel from one value, and the six went unused. The summary shows both bursts. Should times that close be refused?
- **Flats that are all saturated mark every pixel,** and the run still succeeds, so it would replace a good result with an empty one. The summary says so. Should a run with no pixel fail?
- **One saturated speck in a burst of three isn't trimmed.** Values of 100, 101 and a speck left the pixel marked, or gave a shorter exposure's 200. With the default trim, it takes four frames to remove such a speck. Should README.md say so?
- **Averages run low near saturation,** by 1.1% at worst in a trial of nine 12-bit frames, which is about what README.md says. Should the default `--min-frames` avoid that?
