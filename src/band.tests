import ./correction { PerPosition, bad, unit_factor }

const rules = Rules { saturation: 1000, trim: 1, min_frames: 1 }

fn marked_band(blocks: Size) -> Band {
  var band = Band()
  band.reset(blocks)
  band
}

// Fills the band from a burst whose value is `value_at(frame, pixel)`.
fn Band.fill_by(
  edit self,
  frames: Int,
  ratio: Int,
  value_at: fn(Int, Int) -> Int,
  corrector: Correction? = none,
) -> Int {
  var samples = List<u8>()
  for frame in 0..frames {
    for pixel in 0..@blocks() * lanes { samples.put_be16(u16(value_at(frame, pixel))) }
  }

  recipe = Recipe {
    sorter: Network(frames),
    rules,
    black: 10,
    gain: ratio * exposure.unit_gain,
    correction: corrector,
  }

  @fill(0, Run { start: 0, end: @blocks() }, samples, @blocks() * block_bytes, recipe)
}

fn Band.pixel_at(self, pixel: Int) -> (Int, Int) {
  (Int.wrap(@picture.load_be64(8 * pixel)), Int(@map.load_be16(2 * pixel)))
}

test "each pixel is averaged from its own samples" {
  var band = marked_band(3)
  expect band.fill_by(4, 1, (frame, pixel) => pixel + frame) == 3 * lanes
  for pixel in 0..3 * lanes { expect band.pixel_at(pixel) == ((pixel - 9) * 256 + 128, 2) }

  expect not band.has_marked(each(0..3))
}

test "each frame is corrected at its own position on the sensor, and black isn't subtracted" {
  corrector = Correction {
    dark_levels: PerPosition {
      listed: List.filled_by(2 * lanes, at => i32(256 * at)),
      elsewhere: bad,
    },
    factors: Frozen.of(PerPosition { elsewhere: 2 * unit_factor }),
    shifts: [0, 1, 2, 3],
    sorter: Network(4),
  }

  var band = marked_band(2)
  expect band.fill_by(4, 3, (frame, pixel) => 7 + pixel + frame, corrector) == 62
  expect band.pixel_at(each(0..=60)) == (7 * 2 * 3 * 256, 2)
  expect band.pixel_at(61) == (7 * 2 * 3 * 256, 1)
  expect band.pixel_at(62) == (exposure.marked, 0)
}

test "a shorter exposure fills only what the longer ones left" {
  var band = marked_band(2)
  expect band.fill_by(5, 1, (_, pixel) => if pixel < 40 { 20 } else { 1000 }) == 40
  expect band.fill_by(3, 8, (_, pixel) => if pixel < 63 { 500 } else { 1000 }) == 23
  expect band.pixel_at(each(0, 39)) == (10 * 256, 3)
  expect band.pixel_at(each(40, 62)) == (490 * 8 * 256, 1)
  expect band.pixel_at(63) == (exposure.marked, 0)
  expect not band.has_marked(0) and band.has_marked(1)
}

test "nothing is left of the band before" {
  var band = marked_band(3)
  expect band.fill_by(3, 1, (_, _) => 20) == 3 * lanes
  band.reset(2)
  expect band.fill_by(3, 1, (_, pixel) => if pixel == 0 { 20 } else { 1000 }) == 1
  expect band.pixel_at(each(1..2 * lanes)) == (exposure.marked, 0)
}

test "integers are big-endian" {
  var band = marked_band(1)
  _ = band.fill_by(260, 1, (_, pixel) => if pixel == 0 { 1000 } else { 8 })
  expect band.picture[..8] == [0x80, 0, 0, 0, 0, 0, 0, 0]
  expect band.picture[8..16] == [0xff, 0xff, 0xff, 0xff, 0xff, 0xff, 0xfe, 0]
  expect band.map[..4] == [0, 0, 1, 2]
}

fn batches_with_marks(marks: [Int], max_blocks: Int = 200) -> List<List<(Int, Int)>> {
  var band = marked_band(200)
  band.map.fill(1)
  for at in marks { band.map.store_be16(2 * (at * lanes + at % lanes), 0) }
  band.marked_batches(max_blocks).map(batch => batch.runs.map(run => (run.start, run.end)))
}

test "runs cover the marked blocks, and bridge only short gaps" {
  expect batches_with_marks([]).is_empty()
  expect batches_with_marks([0, 1, 199]) == [[(0, 2), (199, 200)]]
  expect batches_with_marks([3, 68, 134]) == [[(3, 69), (134, 135)]]
}

test "no batch is over its limit" {
  expect batches_with_marks([0, 1, 2, 3, 100, 101, 199], 3)
    == [[(0, 3)], [(3, 4), (100, 102)], [(199, 200)]]
}
