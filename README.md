# Eclipse Frame Stacker

This command combines the frames that you took of an eclipse into one picture. It shifts the frames into line, and averages each pixel's values without the saturated ones and the extremes. Passing specks disappear, and the faint outer corona stays. Each pixel comes from the longest exposure that can give it, so the bright inner corona is there too.

## Try it
These commands build the program, make up an eclipse, and stack it:

    stet build -o tmp/stacker
    python3 demo/make_eclipse.py tmp/eclipse
    tmp/stacker tmp/eclipse tmp/corona.fits --saturation 4095 --black 64 --preview tmp/corona.pgm

The last one prints how many pixels each exposure gave, and how many it marked as having too few usable values:

    2 s, 9 frames: 115,302 pixels
    1/4 s, 9 frames: 2,412 pixels
    1/30 s, 9 frames: 1,664 pixels
    1/250 s, 9 frames: 622 pixels
    marked: 0 pixels

Open tmp/corona.pgm in a picture viewer, or tmp/corona.fits in a FITS viewer with a logarithmic scale. Add `--trim 0` to see the specks.

## Stack your own frames
Put your frames in a folder, as binary PGM (P5) files of 8 or 16 bits. They must all have the same size and largest value. List them, in any order, in a file named frames.csv in that folder:

    file,exposure,dx,dy
    a1.pgm,2,0,0
    a2.pgm,2,3,-1
    b1.pgm,1/250,4,-1

The exposure is in seconds, such as `2`, `0.004` or `1/250`. The offsets are whole pixels: what belongs at (x, y) in the picture is at (x + dx, y + dy) in the frame, counting right and down. A frame of the sky is called a *light*, and the lights of one exposure time are a *burst*. With the default options, a burst needs at least three frames.

Then run `stacker FOLDER OUT --saturation LEVEL`.

| Option | Meaning | Default |
|-|-|-|
| `--saturation LEVEL` | Values from this one up are discarded. | required |
| `--black LEVEL` | This is the value of a pixel that got no light. | 0 |
| `--trim N` | This many of a pixel's values are dropped at each end. | 1 |
| `--min-frames N` | At least this many values have to be left. | 1 |
| `--preview FILE` | The picture is also saved here, as an 8-bit grey PGM. | none |

OUT is a FITS file with two images. The first is the picture, in 256ths of a count at the longest exposure. The second is a map of how many values were averaged for each pixel, which is 0 where the pixel is marked. In the preview, a pixel of b counts has a grey of 10 × log2(1 + b), rounded down and at most 254, and a marked pixel is white.

A run replaces an earlier result or preview, even an edited one if it kept its header. It refuses to replace any other file that isn't empty. The exit code is 1 if a file is wrong or can't be read or written, and 2 for a wrong command line. [NOTES.md](NOTES.md) has the exact rules and the rare cases.

On four cores, 210 frames of 24 megapixels took 0.17 s from the system's cache and 3 to 4 s from disk, in about 10 MB of memory.

## How a pixel is worked out
The program starts with the longest exposure, and always rounds halves up.

1. It takes the pixel's value from each of the burst's frames that covers it, and discards the saturated ones.
2. It sorts them, and drops the `--trim` lowest and highest. If fewer than `--min-frames` are left, it tries the next shorter exposure. If there's none, it marks the pixel.
3. It averages the rest, to the nearest 256th of a count, and subtracts `--black`.
4. It multiplies by the longest exposure over this one, a ratio that's taken to the nearest 65,536th, and rounds to a 256th again.

## Darks and flats
Darks take out the sensor's fixed pattern, and flats take out its dust. To use them, add a `kind` column, and leave their offsets empty or 0:

    file,exposure,dx,dy,kind
    a1.pgm,2,3,-1,light
    dark-a1.pgm,2,,,dark
    flat-e1.pgm,1/250,,,flat
    ...

The darks of one exposure time are a *set*, and so are all the flats. A set needs more frames than twice `--trim`. If only some exposures have darks, you have to give `--black` for the others. These commands try it on a made-up sensor with both flaws:

    python3 demo/make_eclipse.py tmp/flawed --flawed
    tmp/stacker tmp/flawed tmp/corrected.fits --saturation 4095 --black 64

Each position on the sensor gets its own correction:

- A set's average comes from steps 1 to 3, but without `--min-frames` or `--black`.
- An exposure's *dark level* is its darks' average, or `--black` if it has no darks. Where they leave no value, the position is *bad* for that exposure.
- The *response* is the flats' average less their own exposure's dark level. M is the mean of all the responses above 0, to the nearest 256th. Where the response is missing, isn't above 0, or is below M/8, the position is bad for every exposure.
- The *factor* is M over the response, to the nearest 65,536th. Without flats it's 1.

Step 1 then also discards the values at bad positions. It subtracts the dark level from the others, multiplies them by the factor, and rounds to a 256th. Step 3 doesn't subtract black again.

The corrections take 4 bytes a pixel for each burst that has darks, and 4 more with flats. That's 790 MB for seven bursts of 24 megapixels.

## What's proved, and what's only tested
src/model.stet writes out the rules above with a plain sort. The program works on one stretch of the picture at a time, called a band. The proofs assume that no other program changes a frame meanwhile.

These are proved for every input:

- From the bytes that are read to a finished band in memory, each pixel and its count are the model's, given the bursts' dark levels and factors.
- A light has no effect on a pixel where it's saturated, has a bad position or doesn't cover it. The order of the values in a burst or a set has no effect either.
- If a burst gives a pixel, and no more of its frames than `--trim` have a speck there, the pixel is within the range of that burst's usable clean values. In a burst that isn't corrected, a pixel is above 0 if its kept values average at least a 512th of a count above black.
- Each band of a set's average is the model's, and so are the factors, given the flats' average and dark levels. A pattern that's in both a value and its darks cancels, unless it saturates something.
- Each grey is exactly the one for the integer that it's made from, so a brighter pixel is never darker.
- No file counts as two frames, going by the identity on the disk that's recorded for each. No PGM header can crash the code that parses it.
- Nothing is replaced until the stacking has succeeded, every frame has been found with its recorded size and modification time, and the check of what may be replaced has passed again.
- That check passes only a file that's missing, is empty, or begins as an earlier result does. For a preview, it's proved of the header's first two lines.

The program is allowed to read anywhere, because it has to list the outputs' folders to find what interrupted runs left. The compiler checks that no other code lists a folder, and that only the modules named in package.stet use files.

These are only tested:

- The command line, frames.csv and the PGM headers are read as described, and every listed frame counts as its kind or the list is refused.
- The options reach the code that stacks, and each frame's offset, identity, size and time are recorded correctly.
- Each burst gets its own darks, every band and grey reaches its place in its file, and the summary is right. Whole outputs are compared with plain versions in Stet and Python, and full-size ones at a sample of pixels.
- Specks vanish from the made-up eclipse, and darks and flats mend the flawed one.
- The checks look at the right files, so that no input is replaced and no link leads out of the folder. A run opens only its inputs, its outputs and their folders.
- A kill, a power cut or a failing disk never leaves half a file. A later run removes what was left, and nothing else.
- A run on good frames gets to its end. Indexes and sums that aren't proved safe are checked as it runs.

The FITS layout is checked by the tests' own reader, and hasn't been opened in an astronomy program.
