// Takes each pixel of a band from the longest exposure that can give it (rule 3).
part proofs/combine

import ./band { Band, Batch, covers, runs_in }
import ./burst { Burst }
import ./frame { Frame }
import ./group { Files }
import ./model { Pixel }
import ./network { lanes }

spec fn are_in(bursts: [Burst], files: Files) -> Bool {
  every burst in bursts { burst.lights.is_in(files) }
}

// What the picture should hold.
spec fn pixel_from(bursts: [Burst], files: Files, pixel: Int) -> Pixel {
  opaque

  model.combined(bursts.map(burst => burst.lights.pixel(files, pixel)))
}

// Makes `combined` the band that starts at pixel `first`, and adds to what each burst has given.
pub inline fn fill_band(
  bursts: [Burst],
  edit combined: Band,
  first: Size,
  pixels: Size,
  batch_blocks: Size,
  edit buffer: [u8],
  edit given: [Int],
) {
  proved require bursts.size > 0
  claim never uses files except [files.read]
  claim if succeeds { Frame.read_fully never failed }

  // Every pixel is the model's, whatever the band and the buffer held before.
  claim every files: Files {
    if succeeds and are_in(bursts, files) {
      every at in 0..pixels { combined.pixel(at) == pixel_from(bursts, files, first + at) }
    }
  }

  combined.reset(pixels.ceil_div(lanes))

  // The longest exposure usually gives most of the picture, so the others are read only where
  // they're needed.
  for at, burst in bursts {
    invariant every files: Files {
      if are_in(bursts, files) { is_from(combined, bursts[..at], files, first) }
    }

    batches = combined.marked_batches(batch_blocks)
    if batches.is_empty() {
      prove every files: Files {
        if are_in(bursts, files) { is_from(combined, bursts, files, first) }
      } by {
        shorter_ones_are_not_needed(combined, bursts, at, files, first)
      }

      return
    }

    spec before = combined
    given[at] += burst.lights.fill_all(edit combined, first, batches, edit buffer)
    prove every files: Files {
      if are_in(bursts, files) { is_from(combined, bursts[..at + 1], files, first) }
    } by {
      one_more_burst(before, combined, bursts, at, batches, files, first)
    }
  }
}
