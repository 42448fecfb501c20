const rules = Rules { saturation: 1000, trim: 1, min_frames: 1 }

// Fills the blocks from a burst whose value is `value_at(frame, pixel)`.
fn fill_by(edit blocks: [Block], frames: Int, ratio: Int, value_at: fn(Int, Int) -> Int) -> Int {
  var samples = List<u8>()
  for frame in 0..frames {
    for pixel in 0..blocks.size * lanes { samples.put_be16(u16(value_at(frame, pixel))) }
  }

  gain = ratio * exposure.unit_gain
  fill(edit blocks, samples, Recipe { sorter: Network(frames), rules, black: 10, gain })
}

fn pixel_at(blocks: [Block], pixel: Int) -> (Int, Int) {
  block = blocks[pixel / lanes]
  (block.values[pixel % lanes], Int(block.counts[pixel % lanes]))
}

test "each pixel is averaged from its own samples" {
  var blocks = of_marked_blocks(3)
  expect fill_by(edit blocks, 4, 1, (frame, pixel) => pixel + frame) == 3 * lanes
  for pixel in 0..3 * lanes {
    expect pixel_at(blocks, pixel) == ((pixel - 9) * 256 + 128, 2)
  }

  expect not blocks.any(block => block.has_marked())
}

test "a shorter exposure fills only what the longer ones left" {
  var blocks = of_marked_blocks(2)
  expect fill_by(edit blocks, 5, 1, (_, pixel) => if pixel < 40 { 20 } else { 1000 }) == 40
  expect fill_by(edit blocks, 3, 8, (_, pixel) => if pixel < 63 { 500 } else { 1000 }) == 23
  expect pixel_at(blocks, each(0, 39)) == (10 * 256, 3)
  expect pixel_at(blocks, each(40, 62)) == (490 * 8 * 256, 1)
  expect pixel_at(blocks, 63) == (exposure.marked, 0)
  expect blocks.map(block => block.has_marked()) == [false, true]
}

fn runs_with_marks(marks: [Int]) -> List<(Int, Int)> {
  var blocks = List.filled(200, Block { values: [0; lanes], counts: [1; lanes] })
  for at in marks { blocks[at].counts[at % lanes] = 0 }
  marked_runs(blocks).map(run => (run.start, run.end))
}

test "runs cover the marked blocks, and bridge only short gaps" {
  expect runs_with_marks([]).is_empty()
  expect runs_with_marks([0, 1, 199]) == [(0, 2), (199, 200)]
  expect runs_with_marks([3, 68, 134]) == [(3, 69), (134, 135)]
}
