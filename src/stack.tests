import io
import random
import system { FakeDisk }
import ./plain { Shot }
import ./samples
import ./shift { Offset }

with Fs, Disk, FileInfo, FileControl = FakeDisk.new()

test "however cores divide the work, the result is the plain version's" (seed: u64) {
  var rng = random.new(seed)
  shape = Shape { width: 1 + rng.below(90), height: 1 + rng.below(5) }
  rules = Rules { saturation: 4000, trim: rng.below(2), min_frames: 1 }

  // The longer exposure saturates every third stretch of 40 pixels.
  shots = List.filled_by(8, at => Shot {
    samples: List.filled_by(shape.area(), pixel => {
      if at < 4 and pixel / 40 % 3 == 1 { u16(4095) } else { u16(rng.below(4096)) }
    }),
    millis: if at < 4 { 700 } else { 3 },
    offset: Offset { dx: i32(rng.below(7) - 3), dy: i32(rng.below(5) / 4) },
  })

  io.make_folders("in")
  for at, shot in shots { io.save("in/{at}.pgm", samples.pgm_bytes(shot, shape, 4095)) }
  frames = open("in", plan.parse(samples.frame_list(shots)), rules, 100)
  division = Division {
    workers: 1 + rng.below(4),
    band_blocks: 1 + rng.below(5),
    batch_blocks: 1 + rng.below(4),
    sync_bands: 1 + rng.below(3),
  }

  var given = List<Int>()
  simulate(only: [], () => draft.save("out.fits", out => { given = frames.write(out, division) }))
  expected = plain.combine(shots, shape, rules, 100)
  expect samples.pixels_in(io.read("out.fits"), shape.area()) == expected
  expect given.sum() == expected.count(pixel => pixel.count > 0)
}
