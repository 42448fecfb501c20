// A stretch of the combined picture, which is filled in from the longest exposure to the shortest.
import ./average { Averages, Rules }
import ./exposure { Gain }
import ./network { Network, Row, lanes }

// How one burst's samples become pixels.
pub data Recipe { sorter: Network, rules: Rules, black: u16, gain: Gain }

// As many neighboring pixels as are sorted at once. A pixel is marked just when its count is 0.
pub data Block { values: [Int; lanes], counts: [u16; lanes] }

// The bytes of one frame's samples for a block, as big-endian u16s.
pub const block_bytes = 2 * lanes

pub fn of_marked_blocks(size: Size) -> List<Block> {
  List.filled(size, Block { values: [exposure.marked; lanes], counts: [0; lanes] })
}

simd fn Block.has_marked(self) -> Bool {
  var fewest: u16 = 1
  for k in 0..lanes { fewest = min(fewest, @counts[k]) }
  fewest == 0
}

pub data Run { start: Size, end: Size }

// Reading this many blocks costs about as much as starting another read.
const max_gap = 64

// Returns runs of blocks that hold all the marked pixels between them.
pub fn marked_runs(blocks: [Block]) -> List<Run> {
  var runs = List<Run>()
  for at, block in blocks {
    if not block.has_marked() { continue }
    if edit runs.last() is some(last) and at - last.end <= max_gap {
      last.end = at + 1
    } else {
      runs.push(Run { start: at, end: at + 1 })
    }
  }

  runs
}

// Gives each marked pixel the burst's average, if it has one, and returns how many got one.
// `samples` holds each frame's samples for all the blocks, one frame after another.
pub fn fill(edit blocks: [Block], samples: [u8], recipe: Recipe) -> Int {
  require samples.size == recipe.sorter.inputs * blocks.size * block_bytes

  frame_bytes = blocks.size * block_bytes
  var rows = List.filled(recipe.sorter.inputs, [u16(0); lanes]), filled = 0
  for at, edit block in blocks {
    if not block.has_marked() { continue }
    load(edit rows, samples, at * block_bytes, frame_bytes)
    averages = average.of_rows(edit rows, recipe.sorter, recipe.rules)
    filled += block.fill(averages, recipe.black, recipe.gain)
  }

  filled
}

simd fn load(edit rows: [Row], samples: [u8], first: Size, frame_bytes: Size) {
  for frame, edit row in rows {
    start = frame * frame_bytes + first
    bytes = samples[start..start + block_bytes]
    for k in 0..lanes { row[k] = bytes.load_be16(2 * k) }
  }
}

simd fn Block.fill(edit self, averages: Averages, black: u16, gain: Gain) -> Int {
  // A pixel that a longer exposure gave is never replaced.
  claim every k in 0..lanes {
    if old @counts[k] > 0 {
      @counts[k] == old @counts[k] and @values[k] == old @values[k]
    }
  }

  // Any other takes this burst's average and its count, or stays marked if there's none.
  claim every k in 0..lanes {
    if old @counts[k] == 0 {
      @counts[k] == averages.counts[k]
        and @values[k]
          == if averages.counts[k] > 0 {
            exposure.brightness(averages.means[k], black, gain)
          } else {
            old @values[k]
          }
    }
  }

  var filled = 0
  for k in 0..lanes {
    is_new = (@counts[k] == 0) & (averages.counts[k] > 0)
    value = exposure.brightness(averages.means[k], black, gain)
    @values[k] = if is_new { value } else { @values[k] }
    @counts[k] = if is_new { averages.counts[k] } else { @counts[k] }
    filled += Int(is_new)
  }

  filled
}
