// A stretch of the combined picture, which is filled in from the longest exposure to the shortest.
part proofs/band

import ./average { Averages, Corrected, Rules }
import ./correction { Correction }
import ./exposure { Gain }
import ./model { Pixel }
import ./network { Network, Row, lane, lanes }

// How one group's samples become pixels. By default, a pixel is just their average.
pub data Recipe {
  sorter: Network<u16>,
  rules: Rules,
  black: u16 = 0,
  gain: Gain = exposure.unit_gain,
  correction: Correction? = none,  // Only a burst has one, if it has darks or there are flats.
}

// What's still to be subtracted from an average.
fn Recipe.black_left(self) -> u16 {
  if @correction is none { @black } else { 0 }
}

pub spec fn Recipe.pixel_from(self, pixel: Int, values: [u16]) -> Pixel {
  opaque

  corrector = @correction else return model.from_burst(values, @rules, @black, @gain)
  model.from_corrected(corrector.of_pixel(pixel, values, @rules.saturation), @rules, @gain)
}

// A block is as many neighboring pixels as are sorted at once. These are the bytes of one frame's
// samples for it, as big-endian u16s.
pub const block_bytes = 2 * lanes

// Holds whole blocks, already as the output's big-endian integers: an i64 for each pixel's value,
// and a u16 for its count. A pixel is marked just when its count is 0.
pub type Band { pub readonly picture: List<u8>, pub readonly map: List<u8> }
  claim @map.size % (2 * lanes) == 0 and @picture.size >= 4 * @map.size

pub spec fn Band.size(self) -> Int { @map.size / 2 }

// Outside the band, the count is one that no pixel has.
pub spec fn Band.pixel(self, at: Int) -> Pixel {
  if at < 0 or 8 * at + 8 > @picture.size or 2 * at + 2 > @map.size {
    return Pixel { value: 0, count: -1 }
  }

  Pixel { value: Int.wrap(@picture.load_be64(8 * at)), count: @map.load_be16(2 * at) }
}

pub fn Band.new() -> Band { Band { picture: [], map: [] } }

// Starts again with this many blocks of marked pixels. Their values aren't cleared, since the first
// group that fills a block writes them all.
pub fn Band.reset(edit self, blocks: Size) {
  claim @size() == blocks * lanes
  claim every at in 0..@size() { @pixel(at).count == 0 }

  @picture.grow_to(8 * lanes * blocks, 0)
  @map.clear()
  @map.grow_to(2 * lanes * blocks, 0)
}

fn Band.blocks(self) -> Size { @map.size / (2 * lanes) }

spec fn Band.needs(self, block: Int) -> Bool {
  any at in block * lanes..(block + 1) * lanes { @pixel(at).count == 0 }
}

inline fn Band.has_marked(self, block: Size) -> Bool {
  claim result == @needs(block)

  counts = @map.chunk(block, 2 * lanes)
  var marks: u32 = 0
  for k in 0..lanes {
    marks |= if counts.load_be16(2 * k) == 0 { u32(1) << k } else { 0 }
  }

  marks != 0
}

pub data Run { start: Size, end: Size }

pub fn Run.size(self) -> Size { @end - @start }

pub spec fn Run.has(self, block: Int) -> Bool { @start <= block < @end }

pub spec fn covers(runs: [Run], block: Int) -> Bool {
  any run in runs { run.has(block) }
}

// Reading this many blocks costs about as much as starting another read.
const max_gap = 64

// Returns runs of blocks that hold all the marked pixels between them. None is over `max_blocks`.
simd fn Band.marked_runs(self, max_blocks: Int) -> List<Run> {
  claim every block in 0..@blocks() {
    if @needs(block) { covers(result, block) }
  }

  var runs = List<Run>(), last = Run { start: 0, end: 0 }
  for at in 0..@blocks() {
    invariant last.start <= last.end <= at

    // Each marked block so far is in a finished run, or in the one that is still growing.
    invariant every block in 0..at {
      if @needs(block) { covers(runs, block) or last.has(block) }
    }

    if not @has_marked(at) { continue }
    if last.size() == 0 or at - last.end > max_gap or at - last.start >= max_blocks {
      if last.size() > 0 { runs.push(last) }
      last.start = at
    }

    last.end = at + 1
  }

  if last.size() > 0 { runs.push(last) }
  runs
}

// Runs whose samples are read together, and how many blocks they have in all.
pub type Batch { pub readonly runs: List<Run>, pub readonly blocks: Size }
  claim @blocks == blocks_in(@runs)

pub spec fn blocks_in(runs: [Run]) -> Int {
  claim result >= 0

  runs.sum(run => max(run.end - run.start, 0))
}

pub spec fn runs_in(batches: [Batch]) -> [Run] { batches.flat_map(batch => batch.runs) }

// Returns batches that hold all the marked pixels between them. None is over `max_blocks`.
pub fn Band.marked_batches(self, max_blocks: Int) -> List<Batch> {
  claim every at in 0..@size() {
    if @pixel(at).count == 0 {
      any batch in result { covers(batch.runs, at / lanes) }
    }
  }

  var batches = List<Batch>()
  runs = @marked_runs(max_blocks)
  prove every at in 0..@size() {
    if @pixel(at).count == 0 { @needs(at / lanes) and covers(runs, at / lanes) }
  }

  for _done, run in runs {
    invariant batches.flat_map(batch => batch.runs) == runs[.._done]

    if edit batches.last() is some(last) and last.blocks + run.size() <= max_blocks {
      last.runs.push(run)
      last.blocks += run.size()
    } else {
      batches.push(Batch { runs: [run], blocks: run.size() })
    }
  }

  batches
}

pub spec fn sample_at(samples: [u8], byte: Int) -> u16 {
  if 0 <= byte and byte + 2 <= samples.size { samples.load_be16(byte) } else { 0 }
}

// The samples that each frame has for the pixel that's `at` pixels into a run.
pub spec fn values_at(samples: [u8], stride: Int, frames: Int, at: Int) -> [u16] {
  opaque

  claim result.size == max(frames, 0)
  claim every frame in 0..frames { result[frame] == sample_at(samples, frame * stride + 2 * at) }

  range_list(0, frames).map(frame => sample_at(samples, frame * stride + 2 * at))
}

// Gives each marked pixel of the run the group's average, if it has one, and returns how many got
// one. Each frame's samples for the run start `stride` bytes after those of the frame before. The
// band starts at the picture's pixel `first`.
pub fn Band.fill(
  edit self,
  first: Size,
  run: Run,
  samples: [u8],
  stride: Size,
  recipe: Recipe,
) -> Int {
  // The loop is compiled twice, since one that could also correct is slower for plain lights.
  if recipe.correction is none {
    @fill_blocks<0>(first, run, samples, stride, recipe)
  } else {
    @fill_blocks<1>(first, run, samples, stride, recipe)
  }
}

simd fn Band.fill_blocks<corrections>(
  edit self,
  first: Size,
  run: Run,
  samples: [u8],
  stride: Size,
  recipe: Recipe,
) -> Int {
  require corrections == Int(recipe.correction is not none)
  claim @size() == old @size()
  claim every pixel in 0..@size() {
    @pixel(pixel)
      == if run.has(pixel / lanes) and (old self).pixel(pixel).count == 0 {
        pixel_for(first, run, samples, stride, recipe, pixel)
      } else {
        (old self).pixel(pixel)
      }
  }

  var rows = List.filled(recipe.sorter.inputs, [u16(0); lanes]), filled = 0
  var corrected = List<Row<Corrected>>.filled(corrections * rows.size, [0; lanes])
  for at in run.start..run.end {
    invariant every pixel in 0..@size() {
      @pixel(pixel)
        == if run.start <= pixel / lanes < at and (old self).pixel(pixel).count == 0 {
          pixel_for(first, run, samples, stride, recipe, pixel)
        } else {
          (old self).pixel(pixel)
        }
    }

    if not @has_marked(at) { continue }
    load(edit rows, samples[(at - run.start) * block_bytes..], stride)
    spec loaded = rows
    proof block_is_loaded(loaded, samples, stride, at - run.start)
    averages = if corrections > 0 and recipe.correction is some(corrector) {
      corrector.apply(rows, first + at * lanes, recipe.rules.saturation, edit corrected)
      proof block_is_corrected(rows, corrected, corrector, first + at * lanes, recipe.rules)
      average.of_corrected_rows(edit corrected, corrector.sorter, recipe.rules)
    } else {
      average.of_rows(edit rows, recipe.sorter, recipe.rules)
    }

    prove every k in 0..lanes {
      pixel_of(averages, k, recipe)
        == pixel_for(first, run, samples, stride, recipe, at * lanes + k)
    } by {
      average_becomes_pixel(averages, k, first + at * lanes + k, lane(loaded, k), recipe)
    }

    filled += @merge_block(at, averages, recipe)
  }

  filled
}

// The pixel that a group gives from its own samples.
pub spec fn pixel_for(
  first: Int,
  run: Run,
  samples: [u8],
  stride: Int,
  recipe: Recipe,
  pixel: Int,
) -> Pixel {
  recipe.pixel_from(
    first + pixel,
    values_at(samples, stride, recipe.sorter.inputs, pixel - run.start * lanes),
  )
}

inline fn load(edit rows: [Row<u16>], samples: [u8], stride: Size) {
  claim is_loaded(rows, rows.size, samples, stride)

  var start = 0
  for _done, edit row in rows {
    invariant start == _done * stride and is_loaded(rows, _done, samples, stride)

    bytes = samples[start..start + block_bytes]
    for k in 0..lanes { row[k] = bytes.load_be16(2 * k) }
    start += stride
  }
}

inline fn Band.merge_block(edit self, block: Size, averages: Averages, recipe: Recipe) -> Int {
  claim @size() == old @size()
  claim every at in 0..@size() {
    @pixel(at)
      == if at / lanes == block and (old self).pixel(at).count == 0 {
        pixel_of(averages, at - block * lanes, recipe)
      } else {
        (old self).pixel(at)
      }
  }

  edit values = @picture.chunk(block, 8 * lanes)
  edit counts = @map.chunk(block, 2 * lanes)
  merge(edit values, edit counts, averages, recipe.black_left(), recipe.gain)
}

// Merges a group's averages into a block, and returns how many pixels got one.
simd fn merge(
  edit values: [u8],
  edit counts: [u8],
  averages: Averages,
  black: u16,
  gain: Gain,
) -> Int {
  require values.size == 8 * lanes, counts.size == 2 * lanes

  // A pixel that a longer exposure gave is never replaced.
  claim every k in 0..lanes {
    if old counts.load_be16(2 * k) > 0 {
      counts.load_be16(2 * k) == old counts.load_be16(2 * k)
        and values.load_be64(8 * k) == old values.load_be64(8 * k)
    }
  }

  // Any other takes this group's average and its count, or is marked if there's none.
  claim every k in 0..lanes {
    if old counts.load_be16(2 * k) == 0 {
      counts.load_be16(2 * k) == averages.counts[k]
        and Int.wrap(values.load_be64(8 * k))
          == if averages.counts[k] > 0 {
            exposure.brightness(averages.means[k], black, gain)
          } else {
            exposure.marked
          }
    }
  }

  var had = [u16(0); lanes], filled: u32 = 0
  for k in 0..lanes { had[k] = counts.load_be16(2 * k) }

  // Most pixels come from the longest exposure, for which the multiplying compiles away.
  var scaled = [0; lanes]
  if gain == exposure.unit_gain {
    for k in 0..lanes {
      scaled[k] = exposure.brightness(averages.means[k], black, exposure.unit_gain)
    }
  } else {
    for k in 0..lanes {
      scaled[k] = exposure.brightness(averages.means[k], black, gain)
    }
  }

  for k in 0..lanes {
    offered = u64.wrap(if averages.counts[k] > 0 { scaled[k] } else { exposure.marked })
    kept = values.load_be64(8 * k)
    values.store_be64(8 * k, if had[k] == 0 { offered } else { kept })
  }

  for k in 0..lanes {
    counts.store_be16(2 * k, if had[k] == 0 { averages.counts[k] } else { had[k] })
  }

  for k in 0..lanes {
    filled |= if (had[k] == 0) & (averages.counts[k] > 0) { u32(1) << k } else { 0 }
  }

  filled.count_ones()
}
