# Eclipse Frame Stacker

Combines bursts of eclipse frames into one picture. It shifts the frames into line, sorts each pixel's values with a SIMD sorting network, and averages them without the saturated ones and the extremes. Passing specks disappear, and the faint outer corona stays. Darks and flats can take out the sensor's fixed pattern and dust first.

## Try it
This builds the program, makes up an eclipse, and stacks it:

    stet build -o tmp/stacker
    python3 demo/make_eclipse.py tmp/eclipse
    tmp/stacker tmp/eclipse tmp/corona.fits --saturation 4095 --black 64 --preview tmp/corona.pgm

It prints how many pixels each exposure gave:

    2 s, 9 frames: 115,302 pixels
    1/4 s, 9 frames: 2,412 pixels
    1/30 s, 9 frames: 1,664 pixels
    1/250 s, 9 frames: 622 pixels
    marked: 0 pixels

Open tmp/corona.pgm in a picture viewer, or tmp/corona.fits in a FITS viewer with a logarithmic scale. Add `--trim 0` to see the specks.

## Input
`stacker FOLDER OUT --saturation LEVEL` reads `FOLDER/frames.csv`, which lists the frames in any order:

    file,exposure,dx,dy
    a1.pgm,2,0,0
    a2.pgm,2,3,-1
    b1.pgm,1/250,4,-1

- `file` is a binary PGM (P5) of 8 or 16 bits, inside the folder. All have the same size and largest value. A `./` at the start of a name or after a slash changes nothing, so a list with both `a.pgm` and `./a.pgm` is refused. So is a name with a `..` folder.
- `exposure` is in seconds, such as `2`, `0.004` or `1/250`. Lights with equal times are one burst.
- `dx` and `dy` are whole pixels. What belongs at (x, y) in the picture is at (x + dx, y + dy) in the frame, counting right and down.
- `kind` is an optional column, with `light`, `dark` or `flat`. Missing or empty means light.

These five names count in any mix of capitals, and two columns for one of them, such as `kind` and `Kind`, are refused. The kinds themselves are in small letters. Other columns are ignored. But if there's no `kind` column, and an ignored cell holds just `dark` or `flat`, in any capitals, the list is refused, since that frame would count as a light.

A cell can be in quotes, but **it can't span lines.** So a ditto mark (`"`) is refused, with the line where its row starts. A row of only commas and spaces is a blank line, wherever it is. Blank lines are skipped, but count in an error's line number.

| Option | Meaning | Default |
|-|-|-|
| `--saturation LEVEL` | Values from this one up are discarded | required |
| `--black LEVEL` | The value of a pixel that got no light, in an exposure without darks | 0, but required if only some exposures have darks |
| `--trim N` | How many of a pixel's values are dropped at each end | 1 |
| `--min-frames N` | How many have to be left | 1 |
| `--preview FILE` | Also saves the picture as an 8-bit grey PGM | none |

## How a pixel is worked out
With only lights, and starting with the longest exposure:

1. Take the pixel's value from each of the burst's frames that covers it, and discard the saturated ones.
2. Drop the `--trim` lowest and the `--trim` highest. If fewer than `--min-frames` are left, try the next shorter exposure. If there's none, mark the pixel.
3. Average the rest, to the nearest 256th of a count, and subtract `--black`.
4. Multiply by the longest exposure over this one, a ratio that's taken to the nearest 65,536th, and round to a 256th again. Halves always round up.

Averages run low just below saturation, since the values that survive there are the ones that noise made darker. With nine 12-bit frames and photon noise, that's by up to 1%. Raising `--min-frames` hands those pixels to a shorter exposure, or marks them if there's none. For bursts of nine and the default trim, `--min-frames 7` uses an exposure only where all nine values are usable.

## Darks and flats
List them with the lights, with a dx and dy that are 0 or empty:

    file,exposure,dx,dy,kind
    a1.pgm,2,3,-1,light
    dark-a1.pgm,2,,,dark
    dark-d1.pgm,1/250,,,dark
    flat-e1.pgm,1/250,,,flat
    ...

The darks of one exposure time are a set, and so are all the flats. Only lights make bursts and set the picture's scale, but every rule about a frame's file applies to all three kinds.

These belong to positions on the sensor, before any shift. Halves always round up.

- A set's **average** discards the saturated values, drops `--trim` at each end, and averages the rest to the nearest 256th. `--min-frames` doesn't apply.
- An exposure's **dark level** is its darks' average, or `--black` if it has no darks. Where they leave no value, the position is bad for that exposure.
- The **response** is the flats' average less their own exposure's dark level. M is the mean of all the responses above 0, to the nearest 256th. Where the response is missing, isn't above 0, or is below M/8, the position is bad for every exposure.
- The **factor** is M over the response, to the nearest 65,536th. Without flats it's 1.

In step 1, a light's value is discarded if it's saturated as shot, or its position is bad. Otherwise the dark level is subtracted, and it's multiplied by the factor and rounded to a 256th. It may then be negative, or above the saturation level. The other steps use these corrected values, and step 3 doesn't subtract black again. So with a dark level of 50, a response of 30 and an M of 45, values of 60 and 61 become 15 and 16.5.

This makes up an eclipse on a sensor with a pattern of 3 counts and some dust:

    python3 demo/make_eclipse.py tmp/flawed --flawed
    tmp/stacker tmp/flawed tmp/corrected.fits --saturation 4095 --black 64

The summary then counts each exposure's darks, and the positions that the flats make bad:

    2 s, 9 frames, 9 darks: 115,294 pixels
    1/4 s, 9 frames, 9 darks: 2,417 pixels
    1/30 s, 9 frames, 9 darks: 1,669 pixels
    1/250 s, 9 frames, 9 darks: 619 pixels
    flats, 1/250 s, 9 frames, 9 darks: 0 bad positions
    marked: 1 pixel

The scatter of its faintest light is 0.39 counts a second, against 0.63 with only the lights and 0.38 on a flawless sensor.

frames.csv is refused, with exit code 1 and OUT left as it was, if it has:

- another kind, or no lights
- a dark or flat with an offset
- flats of different exposure times
- darks whose time is neither a burst's nor the flats'
- a set with no more frames than twice `--trim`, or over 32,767
- any darks, but none for a burst or for the flats, unless `--black` is given. That exposure would keep the sensor's level while the others lost it. `--black 0` counts

## Output
OUT is one FITS file, which is replaced whole or not at all. It has two images of the frames' size, top row first:

- **The picture,** as 64-bit integers. Each is in 256ths of a count at the longest exposure, which the header gives as `BSCALE` and `EXPTIME`. Noise can make one negative. A marked pixel holds `BLANK`, which is -2^63. If any dark or flat is listed, the header has their totals as `NDARKS` and `NFLATS`.
- **The map,** an extension named `FRAMES`, as 16-bit integers. Each is the number of values that were averaged, and is 0 for a marked pixel.

A file that's already at OUT is replaced only if it's empty or an earlier result, and any other is refused before any stacking. An earlier result is a file whose first 2,880 bytes are FITS header cards that begin with `SIMPLE` and include both a `SATLEVEL` card and a `MINFRAME` card. Its name doesn't matter, and for a link it's the file that it leads to that counts. **A result that another program has edited is still replaced if it kept those cards.** OUT is checked again at the end, so only a file that arrives in the instant between that check and the rename can be lost.

A run that's killed, even by Ctrl-C, leaves a hidden `.saving~` file beside OUT, and one beside any preview. The next successful run with those names removes them, however the runs overlapped. It leaves those that another run is still writing, even a suspended one, and doesn't fail if one can't be removed.

The exit code is 1 if a file is wrong or can't be read or written, and 2 for a wrong command line. If OUT was saved but the summary can't be printed, it's 101, or 141 for a closed pipe.

## Preview
`--preview FILE` also saves the picture as an 8-bit grey PGM. OUT and the summary are the same with or without it. Its header is these four lines, with the picture's width and height:

    P5
    # Eclipse Frame Stacker preview
    6000 4000
    255

One byte for each pixel follows, top row first. The scale is logarithmic and fixed, so two runs can be compared:

- A pixel's brightness b is its stored integer over 256, or 0 if that's negative.
- Its grey is 10 × log2(1 + b), rounded down exactly, and at most 254. So brightnesses of 0, 1 and 3 give 0, 10 and 20.
- A marked pixel is 255, and no other is.

FILE can have any name, and running again brings it up to date. A file that's already there is replaced only if it's empty or an earlier preview, which is one that begins with exactly that header, for any width and height. **A preview that another program has edited is still replaced if it kept that header.** Any other file is refused before any stacking, and so is OUT itself, or a listed frame, even one that's an earlier preview.

A preview that can't be saved gives exit code 1. Both files are written in full before either is replaced, so if one can't be saved, both stay as they were. They're then renamed one straight after the other. A kill, a power cut, a dying disk or another run at that instant can leave a preview and an OUT from different runs, though each is whole. Running again mends that.

## Speed
On four cores with AVX-512, 210 frames of 24 megapixels (10 GB, in seven bursts of 30) took 0.17 s from the system's cache and 3 to 4 s from disk, in about 10 MB of memory. An eighth of the longest exposure was saturated. Shorter exposures are read only where they're needed, and about two thirds of the time is the system's work of reading frames and saving the result.

With 10 darks for each burst and 20 flats as well (14 GB in all), a run took 0.9 s from the cache and 5 to 7 s from disk, in 790 MB. When every burst had to be read whole, it took 2.4 s from the cache at best. The memory is 4 bytes a pixel for each burst that has darks, and 4 more with flats, so at this size ten bursts with darks would take over 1 GB.

With 30 frames of 24 megapixels in the cache, a preview took a run from 0.10 s to 0.12 s, and added under 1 MB of memory.

Looking for leftovers lists the folders of OUT and the preview, which takes about 5 ms each for 20,000 files. For that, package.stet lets the program read anywhere. It can still change only those two files and their hidden ones.

## What's proved, and what's tested
src/model.stet is the model: the four steps, the corrections and the greys above, written out with a plain sort. The program works on one stretch of the picture at a time, called a band. The main proof runs from the bytes that are read from the frames to a finished band in memory. It assumes that no other program changes a frame meanwhile.

These are proved for every input, apart from what a line says is only tested.

Of the picture:
- Each pixel of a band, and its count, is the one that the model gives from the shifted frames, with their bursts' dark levels and factors. It comes from the longest exposure that has enough usable values, or is marked.
- Sorting and averaging are exact and never crash, for bursts of up to 32,767 frames, with or without corrections.
- A light has no effect on a pixel where it's saturated, has a bad position, or doesn't cover it.
- The order of the values in a burst, or in a set of darks or flats, has no effect.
- If no more of a burst's lights have a speck at a pixel than `--trim`, and that burst gives the pixel, it's within the range of the burst's usable clean values, after any correction. A speck can change which burst gives the pixel, or leave it marked (NOTES.md, rule 5).
- Faint light isn't rounded away. In a burst that isn't corrected, a pixel is above 0 if its kept values average at least a 512th of a count above black.
- The ratio of two exposures, and an average that's scaled by it, are rounded to the nearest. Scaling never overflows, and never makes a pixel look marked.

Of darks and flats:
- Each band of a set's average is the model's. So are M, the factors and the positions that the flats make bad, given the flats' average and dark levels. Joining the bands, and giving each burst and the flats their own dark levels, are only tested.
- Given the list's bursts and sets, a missing `--black` is refused just if there are darks, and a burst or the flats have none. Otherwise it's 0. That a run asks for this check is only tested.
- A burst is corrected if it has darks or there are flats, and otherwise it isn't.
- Adding the same amount to a position's darks and to a light or the flats leaves the corrected value or the response as it was, unless that saturates a value. That a whole output is then unchanged is only tested.

Of the preview:
- Each grey is exactly the one for the integer that it's made from, whatever that is. A brighter pixel is never darker. A marked pixel is 255, and no other is. That the greys are made from OUT's pixels, and reach their places in the file after the right header, is only tested.

Of the frames' files:
- No file counts as two frames, even through a link, though a copy of it can. Files are compared by their identity on the disk, and reading each one's identity is only tested.
- No PGM header can crash the code that parses it.
- Nothing is saved unless every frame still has its recorded size and modification time after the last read.

Of saving:
- A new OUT or preview replaces the old one only after the stacking has succeeded.
- No core ignores a failed read, write or sync while it works on the bands. It's only tested that one core's failure stops the whole save, and that a failure in writing the headers or in the last syncs does.
- OUT's check passes only a file that's missing, empty or an earlier result. It has to pass both before and after the stacking.
- The preview's check passes only a file that's missing, empty or begins with a preview's first two lines. That it asks for all four is only tested. Both checks have to pass after the stacking, before either new file replaces the old one.
- For both checks, it's only tested that they look at the file that will be replaced, and pass every earlier result or preview.
- Removing leftovers never makes a save fail, and one is removed only after a lock has been taken. That it's the lock that a live run would hold on that file, and which files count as leftovers, are only tested.

Only tested:
- The command line, frames.csv and the PGM headers are read as described, the options reach the code that stacks, and each frame gets its own file, kind, exposure and offset.
- Every line of frames.csv that isn't blank or the header counts as a frame of its kind, or the list is refused.
- Every band is worked out and written to its place, however the cores divide the work, and the summary's numbers are right. Whole outputs are compared with plain versions in Stet and in Python, also with the frames reordered, and full-size ones at a sample of pixels.
- Specks vanish from the made-up eclipse, and its faintest light comes out right on average. Darks and flats bring the flawed one's scatter back to within a fifth of that eclipse's.
- Seven full-size bursts with darks and flats take under 1 GB.
- Neither OUT nor the preview replaces an input or the other, and a kill, a power cut or a failing disk never leaves half a file.
- OUT and the summary are the same with or without a preview.
- If any one call to the disk fails, OUT and the preview are both new or both as they were. That includes putting the old preview back if OUT can't be renamed. A kill or another run can leave them from different runs only if it comes between the two renames.
- A successful run removes all that interrupted runs left of its files, and nothing else.
- A link into a missing folder, as OUT or the preview, gets "no such file or folder" under the name that was given.
- A frame or a frames.csv that leads out of the folder by a link is refused in one line (NOTES.md has an exception), and other links are followed.
- A frame's size and modification time are recorded when it's opened, and a run that fails for a changed frame names it.
- The FITS layout is checked by the tests' own reader. It hasn't been opened in an astronomy program.

Other indexes and sums are checked at run time where the compiler can't prove them safe. So it's only tested that a run on good frames gets to its end.
