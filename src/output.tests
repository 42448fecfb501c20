import io
import random
import sim { Sim }
import system { FakeDisk, FsError }
import ./average { Rules }
import ./pgm { Shape }
import ./plain { Shot }
import ./plan
import ./protect { Outputs }
import ./samples
import ./shift { Offset }

with Fs, Disk, FileInfo, FileControl = FakeDisk.new()

fn opened(shots: [Shot], shape: Shape, rules: Rules) -> Stack {
  io.make_folders("in")
  for name, contents in samples.from_shots(shots, shape) { io.save("in/{name}", contents) }
  stack.open("in", plan.parse(io.read_text("in/frames.csv")), rules, 100)
}

fn Stack.save(self, outputs: Outputs, division: Division) -> List<Int> {
  var given = List<Int>()
  draft.save(outputs, drafts => { given = write(self, drafts, division) })
  given
}

test "however cores divide the work, the result is the plain version's" (seed: u64) {
  var rng = random.new(seed)
  shape = Shape { width: 1 + rng.below(90), height: 1 + rng.below(5) }
  rules = Rules { saturation: 4000, trim: rng.below(2), min_frames: 1 }

  // The longer exposure saturates every third stretch of 40 pixels.
  shots = List.filled_by(8, at => Shot {
    samples: List.filled_by(shape.area(), pixel => {
      if at < 4 and pixel / 40 % 3 == 1 { u16(4095) } else { u16(rng.below(4096)) }
    }),
    millis: if at < 4 { 700 } else { 3 },
    offset: Offset { dx: i32(rng.below(7) - 3), dy: i32(rng.below(5) / 4) },
  })

  frames = opened(shots, shape, rules)
  division = Division {
    workers: 1 + rng.below(4),
    band_blocks: 1 + rng.below(5),
    batch_blocks: 1 + rng.below(4),
    sync_bands: 1 + rng.below(3),
  }

  var given = List<Int>()
  simulate(only: [], () => { given = frames.save(Outputs { out: "out.fits" }, division) })
  expected = plain.combine(shots, shape, rules, 100)
  expect samples.pixels_in(io.read("out.fits"), shape.area()) == expected
  expect given.sum() == expected.count(pixel => pixel.count > 0)

  simulate(only: [], () => {
    expect frames.save(Outputs { out: "both.fits", preview: "look.pgm" }, division) == given
  })

  expect io.read("both.fits") == io.read("out.fits")
  expect io.read("look.pgm") == samples.preview_of(io.read("out.fits"), shape)
}

fn one_frame() -> Stack {
  shot = Shot {
    samples: List.filled_by(200, pixel => u16(pixel)),
    millis: 1,
    offset: Offset { dx: 0, dy: 0 },
  }

  opened([shot], Shape { width: 50, height: 4 }, Rules { saturation: 4000, trim: 0, min_frames: 1 })
}

fn Stack.save_on_three_cores(self, path: Path) {
  division = Division { workers: 3, band_blocks: 1, batch_blocks: 1, sync_bands: 1 }
  _ = @save(Outputs { out: path }, division)
}

test "a disk that fails under several cores leaves the old output or the whole new one" {
  frames = one_frame()
  frames.save_on_three_cores("whole.fits")
  io.save("out.fits", samples.earlier_result())
  var has_failed = false
  simulate(() => {
    frames.save_on_three_cores("out.fits") catch _ { has_failed = true }
  })

  saved = io.read("out.fits")
  expect saved == io.read("whole.fits") or (has_failed and saved == samples.earlier_result().bytes)
}

test "whatever fails, each file is old or whole, and a saved pair survives a power cut" {
  frames = one_frame()
  frames.save_on_three_cores("whole.fits")
  whole = io.read("whole.fits")
  io.make_folders("sent")
  io.save("out.fits", samples.earlier_result())
  io.save("sent/look.pgm", samples.earlier_preview())
  division = Division { workers: 3, band_blocks: 3, batch_blocks: 1, sync_bands: 1 }
  var has_failed = false
  simulate(() => {
    _ = frames.save(Outputs { out: "out.fits", preview: "sent/look.pgm" }, division) catch _ {
      has_failed = true
    }
  })

  Disk.restart(Sim.below(9))
  (saved, shown) = (io.read("out.fits"), io.read("sent/look.pgm"))
  expect saved == whole or (has_failed and saved == samples.earlier_result().bytes)
  expect shown == samples.preview_of(whole, frames.shape)
    or (has_failed and shown == samples.earlier_preview())
}

// As on Linux, the sync that fails loses what was written, and the next one succeeds.
test "a sync that fails just once stops the save, whichever core makes it" {
  frames = one_frame()
  io.save("out.fits", samples.earlier_result())
  Disk.failing_syncs = 1
  simulate(only: [], () => {
    expect frames.save_on_three_cores("out.fits") fails io.Error { reason: :other, .. }
  })

  Disk.drop_cache()
  expect io.read_text("out.fits") == samples.earlier_result()
}

test "an early sync's failure is reported, whatever its reason" {
  reason = each(FsError.other, :full, :busy, :read_only, :invalid, :unsupported)
  io.save("out.fits", samples.earlier_result())
  with Progress = Tally { started: 1, given: [] } {
    expect draft.save(Outputs { out: "out.fits" }, drafts => {
      drafts.out.write_at(0, "a band that's lost")
      Disk.sync.answer_next(:failed(reason))
      tasks.limit_waits(10ms, () => sync_early(drafts.out, 2, 1))
    }) fails io.Error { path: "out.fits", reason: reason, .. }
  }

  expect io.read_text("out.fits") == samples.earlier_result()
  expect io.list_names(".") == ["out.fits"]
}

test "a frame that shrinks under one core stops the save, and is named" {
  frames = one_frame()
  io.open_to_write("in/0.pgm").resize(300)
  simulate(only: [], () => {
    expect frames.save_on_three_cores("out.fits") fails io.Error {
      path: "in/0.pgm",
      reason: :changed,
      ..,
    }
  })

  expect not io.exists("out.fits")
}

test "a frame that's overwritten after it's opened stops the save, and is named" {
  frames = one_frame()
  _ = tasks.sleep(1s)
  io.open_to_write("in/0.pgm").write_at(300, [0, 0])
  expect frames.save_on_three_cores("out.fits") fails io.Error {
    path: "in/0.pgm",
    reason: :changed,
    ..,
  }

  expect not io.exists("out.fits")
}

test "a change to a set's frame stops the save" {
  light = Shot { samples: [65], millis: 2000, offset: Offset { dx: 0, dy: 0 } }
  shots = [light, Shot { ..light, kind: each(plain.Kind.dark, :flat) }]
  rules = Rules { saturation: 255, trim: 0, min_frames: 1 }
  frames = opened(shots, Shape { width: 1, height: 1 }, rules)
  _ = tasks.sleep(1s)

  changed = io.open_to_write("in/1.pgm")
  changed.write_at(changed.size() - 1, "B")
  expect frames.save_on_three_cores("out.fits") fails io.Error {
    path: "in/1.pgm",
    reason: :changed,
    ..,
  }

  expect not io.exists("out.fits")
}

test "a change to any frame of any burst stops the save, even if no pixel needs it" {
  // The 1/4 s frames are read only if the 1 s frames are saturated.
  long_value = each(u16(4095), u16(2000))
  shots = List.filled_by(6, at => Shot {
    samples: [if at < 3 { long_value } else { 500 }],
    millis: if at < 3 { 1000 } else { 250 },
    offset: Offset { dx: 0, dy: 0 },
  })

  rules = Rules { saturation: 4000, trim: 1, min_frames: 1 }
  frames = opened(shots, Shape { width: 1, height: 1 }, rules)
  io.save("out.fits", samples.earlier_result())
  _ = tasks.sleep(1s)

  changed = io.open_to_write("in/{each(0..6)}.pgm")
  changed.write_at(changed.size() - 2, [0, 0])
  expect frames.save_on_three_cores("out.fits") fails io.Error {
    path: changed.name,
    reason: :changed,
    ..,
  }

  expect io.read_text("out.fits") == samples.earlier_result()
  expect io.list_names(".") == ["in", "out.fits"]
}

test "whatever changes a frame, and whenever, no picture is made from the change" (seed: u64) {
  var rng = random.new(seed)
  frames = one_frame()
  frames.save_on_three_cores("unchanged.fits")
  _ = tasks.sleep(1s)

  // Another program cuts the file or extends it, or does neither, and then writes some samples.
  size = io.read("in/0.pgm").size
  new_size = [size, size, rng.below(2 * size)][rng.below(3)]
  bytes = List.filled(1 + rng.below(400), u8(1))
  turns = rng.below(30)
  simulate(only: [], () => {
    _ = tasks.all(
      () => {
        frames.save_on_three_cores("out.fits") catch io.Error(e) {
          expect e.path == "in/0.pgm" and e.reason is :changed and not io.exists("out.fits")
          return
        }

        expect io.read("out.fits") == io.read("unchanged.fits")
      },
      () => {
        for _ in 0..turns { _ = tasks.yield_now() }
        file = io.open_to_write("in/0.pgm", durable: false)
        file.resize(new_size)
        file.write_at(size - bytes.size, bytes)
      },
    )
  })
}
