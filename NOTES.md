# Notes

## Rules that must always hold
1. No average includes a value that's saturated as shot, a light's value at a bad position, or a position outside a shifted frame.
2. Reordering any frames, darks and flats included, changes no output integer.
3. Each pixel comes from the longest exposure that has enough usable values there, and the map says how many were averaged. If no exposure has enough, the pixel is marked.
4. The result is exactly the one that a plain sort gives.
5. A speck that crosses a pixel in no more of a burst's frames than are trimmed can't pull it outside the range of the clean frames, and light fainter than one count isn't rounded away. The clean frames are those of the exposure that the pixel comes from under rule 3, which have a usable value there and no speck. Their range is that of their corrected values, on the picture's scale. So if a saturated speck leaves a burst with too few values, it's the shorter exposure's clean frames that count: with 1 s frames of 100, 101 and a speck, and 1/100 s frames of 1, 2 and 3, the range is 100 to 300, and the pixel is 200.
6. A run never damages a file of mine, and never leaves half a result.
   - It never changes a frame. It replaces only an empty file, an earlier result at OUT, or an earlier preview at the preview's name.
   - It removes only what interrupted runs left, and never a file that another run is still writing. That removal never fails a run.
   - If either OUT or the preview can't be saved, both stay as they were. But no system replaces two files in one step, so a kill between the two renames may leave two whole files from different runs. So may a power cut, a dying disk or another run at that instant. Running again mends it.
7. Where an exposure has darks, adding one fixed pattern to all its frames, darks included, changes no output integer, unless it saturates a value. Flats of that exposure are among its frames.
8. Each grey of a preview is exactly the one for that pixel of OUT, so a brighter pixel never looks darker. OUT's bytes and the summary are the same with or without a preview.
9. Every frame that I list counts, as the kind that the kind column gives it, or the list is refused.

## Other rules

### frames.csv
- The five columns' names count in any mix of capitals, and two columns for one of them, such as `kind` and `Kind`, are refused. Other columns are ignored, and their names can differ just in capitals.
- No two columns can have the same name, unless it's empty. But two unnamed columns that hold the same spaces are refused, as in the header `file, exposure, dx, dy, , `, which ends in a space.
- A kind is `light`, `dark` or `flat`, in small letters, so `Dark` is refused. An empty one means light. A light's dx and dy can't be empty.
- If there's no `kind` column, and an ignored cell holds just `dark` or `flat`, in any capitals, the list is refused. A heading isn't such a cell. If there's a kind column, even an empty one, no other cell is looked at for a kind.
- Spaces around cells are ignored. A cell can be in quotes, but it can't span lines or hold a lone CR. So a ditto mark (`"`) is refused, with the line where its row starts.
- A row of only commas and spaces is a blank line, wherever it is. Blank lines are skipped, but count in an error's line number. A row isn't blank if it has quotes, as `"",""` does, or just a note.
- A `./` at the start of a name or after a slash changes nothing. A name with a `..` folder is refused.
- Each number in an exposure has at most nine decimal places, and is at most 1,000,000. Times are compared exactly, so `1/60` and `0.016666667` are two bursts.

### Frames
- Every rule about a frame's file applies to all three kinds.
- A file that's listed twice is refused, even under another name, such as a link's. A copy is another frame, so listing both lets its specks survive the trim.
- A frame's name or link that leads out of the folder is refused, even if it then comes back. An absolute link has to begin with the folder's real path, or with FOLDER as it was typed, made absolute. frames.csv can be any link that ends up inside the folder.
- If FOLDER is relative and isn't one plain name or `.`, an absolute link that contains it can be refused in the wrong words. A broken one may be said to lead out. One to a like-named folder gets the runtime's advice and "access is denied", if this folder has another file of the target's name.
- A frame with missing or extra bytes is refused, even if no pixel needs it.
- A frame that's written to or touched during a run fails the run, and OUT stays as it was. A change that keeps the frame's size and modification time isn't noticed.
- A frame has one channel. Nothing knows about a colour mosaic, so an odd offset would mix its colours.
- A value above its header's largest is saturated, so a frame whose bytes are swapped isn't refused.
- All the frames are open at once, so there can't be more than the system's hard limit on open files.

### Bursts and sets
- A list is refused if it has no lights, a dark or flat with an offset, flats of different times, or darks whose time is neither a burst's nor the flats'.
- The output's integers set two limits: 32,767 frames in a burst or a set, and a longest burst's exposure of 4,000,000 times the shortest's.
- `--saturation` has no default, since converters often write 14-bit data under a 16-bit header. A level above the frames' largest value is refused, and so is a `--black` that isn't below it.
- Beside darks, the flats or a burst with none need `--black`, even if that burst is too short to give a pixel, or no pixel needs it. `--black 0` counts.
- Only lights set the picture's scale. A burst that's too short to give any pixel isn't an error. The summary says so, and its exposure still sets the scale if it's the longest.
- Averages run low just below saturation, since the values that survive there are the ones that noise made darker. With nine 12-bit frames, that's by about 1%. Raising `--min-frames` hands those pixels to a shorter exposure, or marks them if there's none.
- A corrected value can be negative, or above the saturation level. Only the value as shot counts as saturated.
- A response is compared with an eighth of M after M is rounded, and that eighth isn't rounded. A factor that rounds to 0 doesn't make its position bad.
- Flats with no response above 0 aren't an error. Every position is bad, so every pixel is marked.
- If any dark or flat is listed, the summary counts each exposure's darks. Flats get a line of their own, with the positions that they make bad.
- If the flats have a burst's exposure time, one set of darks serves both. Both of their lines in the summary count it, and `NDARKS` counts it once.

### What the outputs hold
- OUT's images have the frames' size, top row first. The picture has 64-bit integers, whose scale the header gives as `BSCALE` and `EXPTIME`. Noise can make one negative, and a marked pixel holds `BLANK`, which is -2^63. The map is an extension named `FRAMES`, with 16-bit integers.
- If any dark or flat is listed, the header has their totals as `NDARKS` and `NFLATS`. `BLACKLEV` is always `--black`, or 0 if that isn't given, even if it wasn't used.
- A preview's header is four lines: `P5`, `# Eclipse Frame Stacker preview`, the width and height, and `255`. One byte for each pixel follows, top row first. A negative pixel is 0, and only a marked one is 255.
- The greys' scale is fixed, so two previews can be compared if their longest exposures are equal.

### Saving
- An earlier result is a file whose first 2,880 bytes are FITS header cards that begin with `SIMPLE` and include `SATLEVEL` and `MINFRAME`. Those bytes are all printable ASCII, each of the three keywords fills the start of a card and is followed by `= `, and cards after `END` don't count. `END` itself may come later in the file.
- An earlier preview is a file that begins with exactly a preview's header, for any width and height. So neither output replaces an earlier one of the other kind, and a file's name never matters.
- The preview can't be OUT under any name, or a listed frame, even one that's an earlier preview.
- An output that can't be read, or that rule 6 protects, is refused before any stacking. It's checked again just before it's replaced, so a file that's put there during a run fails the run, unless it arrives in the instant after that check.
- If an output is a link, the file that it leads to is checked and replaced. A file that's replaced keeps the permissions that it had when the save began, so a chmod of OUT or the preview during a run is undone.
- A link that leads to nothing, and can't be saved through, gets "no such file or folder" under the name that was given. That's mostly one into a missing folder, but also another user's broken link in a folder such as /tmp, after the runtime's warning.
- A preview that can't be saved mostly gets one line of error that names it. But `--preview /dev/stdout`, sent to a file, gets two lines, and a link to /proc/x is reported as /proc/x.
- `--preview -` and `--preview -x` count as giving no name. Write `./-` or `./-x` for such a file.
- A run without `--preview` leaves an earlier preview alone, so that one no longer shows OUT.
- If only the last sync of a folder fails, the run exits with 1 though both files are new. If they were saved but the summary can't be printed, the exit code is 101, or 141 for a closed pipe.

### Leftovers
- A run that's killed, even by Ctrl-C, leaves a hidden file beside each output. The next successful run with those names removes them, however the runs overlapped. A suspended run counts as still writing.
- A leftover is known by its exact name, such as `.out.fits.d88db883e2be48a3-2.saving~`, whose 16 digits come from OUT's or the preview's name. A plain file that's given just such a name is taken for one.
- Leftovers stay, without a message, if they can't be written, if their folder can't be listed, or if the disk has no locks. So do those of other names, such as a preview's after a run without `--preview`.
- Looking for them takes about 5 ms for each 20,000 files beside an output.
