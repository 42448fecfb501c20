// Rules 1 to 5: what each pixel is.
import random
import server/scenarios { CommandResult, read_file_bytes, run_command, write_file }
import ../average { Rules }
import ../pgm { Shape }
import ../plain { Pixel, Shot }
import ../shift { Offset }
import ../samples { from_rows, from_shots }
import ./tool {
  example, expect_stored, output, output_pixels, random_shots, untrimmed, usual, with_tool,
  write_folder,
}

test "an example that's worked out by hand" with scenarios {
  with_tool(() => {
    write_folder(example())
    expect run_command(usual) == CommandResult {
      stdout: "2 s, 4 frames: 1 pixel\n1/4 s, 3 frames: 1 pixel\nmarked: 2 pixels\n",
    }

    expect output_pixels(4) == [
      Pixel { value: 128, count: 2 },
      Pixel { value: 601 * 8 * 256, count: 1 },
      Pixel { value: none, count: 0 },
      Pixel { value: none, count: 0 },
    ]
  })
}

test "the map counts the frames that cover a pixel and aren't saturated" with scenarios {
  with_tool(() => {
    write_file("in/frames.csv", "file,exposure,dx,dy\na.pgm,1,0,0\nb.pgm,1,-1,0\n")
    write_file("in/a.pgm", "P5\n# my camera\n2 2\n65535\nAAABACzz")
    write_file("in/b.pgm", "P5 2 2 65535\nAEAAzzAA")
    expect run_command("in out.fits --saturation 31354 --black 16700 --trim 0")
      == CommandResult { stdout: "1 s, 2 frames: 3 pixels\nmarked: 1 pixel\n" }
    expect_stored([5 * 256, 15 * 128, 7 * 256, none], [1, 2, 1, 0])
  })
}

test "one time can be written several ways, and a burst of one gives nothing" with scenarios {
  with_tool(() => {
    write_folder(
      from_rows(
        [
          ("b.pgm,0.5,0,0", "(2"),
          ("a.pgm,2,0,0", "dd"),
          ("c.pgm,1/2,0,0", "2<"),
          ("d.pgm,2/4,0,0", "ZF"),
        ],
        "file,exposure,dx,dy",
      )
    )
    expect run_command("in out.fits --saturation 122") == CommandResult {
      stdout: "2 s, 1 frame: 0 pixels (a burst needs 3 frames)\n1/2 s, 3 frames: 2 pixels\n"
        + "marked: 0 pixels\n",
    }

    expect_stored([200 * 256, 240 * 256], [1, 1])
  })
}

test "--min-frames hands a pixel to a shorter exposure" with scenarios {
  with_tool(() => {
    write_folder(from_rows([
      ("a.pgm,1,0,0,", "dd"),
      ("b.pgm,1,0,0,", "fz"),
      ("c.pgm,1/10,0,0,", "!("),
      ("d.pgm,1/10,0,0,", "!)"),
    ]))
    expect run_command("{untrimmed} --min-frames 2") == CommandResult {
      stdout: "1 s, 2 frames: 1 pixel\n1/10 s, 2 frames: 1 pixel\nmarked: 0 pixels\n",
    }

    expect_stored([101 * 256, 405 * 256], [2, 2])
  })
}

test "the summary points out a burst that's too short to use" with scenarios {
  with_tool(() => {
    write_folder(example())
    expect run_command("{usual} --min-frames 2").stdout
      .contains("1/4 s, 3 frames: 0 pixels (a burst needs 4 frames)\n")
  })
}

// Stacks a single pixel from its values in frames of 1 s and of 1/100 s, saturated at 1,000.
fn stack_pixel(long: [u16], short: [u16]) -> Pixel {
  still = Offset { dx: 0, dy: 0 }
  shots = long.map(value => Shot { millis: 1000, offset: still, samples: [value] })
    + short.map(value => Shot { millis: 10, offset: still, samples: [value] })
  write_folder(from_shots(shots, Shape { width: 1, height: 1 }))
  expect run_command("in out.fits --saturation 1000").exit_code == 0
  output_pixels(1)[0]
}

test "with no frame to spare, a speck that isn't saturated is still trimmed" with scenarios {
  (speck, value) = each((u16(0), 100), (u16(999), 101))
  with_tool(() => {
    expect stack_pixel([100, 101, speck], [1, 2, 3]) == Pixel { value: value * 256, count: 1 }
  })
}

test "a saturated speck can hand a pixel to a shorter exposure's clean frames" with scenarios {
  with_tool(() => {
    expect stack_pixel([100, 101, 4095], [1, 2, 3]) == Pixel { value: 200 * 256, count: 1 }

    // Those bound it even if their own burst has a speck, unless that leaves too few there too.
    expect stack_pixel([100, 101, 4095], [2, 3, 0]) == Pixel { value: 200 * 256, count: 1 }
    expect stack_pixel([100, 101, 4095], [2, 3, 999]) == Pixel { value: 300 * 256, count: 1 }
    expect stack_pixel([100, 101, 4095], [2, 3, 4095]) == Pixel { value: none, count: 0 }
  })
}

test "a dark speck can hand a pixel to a longer exposure's clean frames" with scenarios {
  with_tool(() => {
    expect stack_pixel([998, 999, 1000], [9, 10, 11]) == Pixel { value: 1000 * 256, count: 1 }
    expect stack_pixel([998, 999, 5], [9, 10, 11]) == Pixel { value: 998 * 256, count: 1 }
  })
}

// Checks a run against the plain version's pixels. Then checks that neither the frames' order nor a
// preview changes anything, and returns the summary.
fn expect_pixels_in_any_order(
  expected: [Pixel],
  take shots: List<Shot>,
  shape: Shape,
  max_value: Int,
  rules: Rules,
  black: Int,
  edit rng: random.Rng,
) -> Text {
  command = "in out.fits --saturation {rules.saturation} --black {black}"
    + " --trim {rules.trim} --min-frames {rules.min_frames}"
  write_folder(from_shots(shots, shape, max_value))
  result = run_command(command)
  expect result.exit_code == 0
  expect output_pixels(shape.area()) == expected

  before = output()
  rng.shuffle(edit shots)
  write_folder(from_shots(shots, shape, max_value))
  expect run_command(command) == result
  expect output() == before

  expect run_command("{command} --preview look.pgm") == result
  expect output() == before
  expect read_file_bytes("look.pgm") == samples.preview_of(before, shape)
  result.stdout
}

test "random expeditions match the plain version, in any order" (seed: u64) with scenarios {
  var rng = random.new(seed)
  shape = Shape { width: 1 + rng.below(30), height: 1 + rng.below(12) }
  max_value = [255, 4095, 65_535][rng.below(3)]
  saturation = u16(max_value - rng.below(max_value / 2) * rng.below(2))
  rules = Rules { saturation, trim: rng.below(3), min_frames: 1 + rng.below(3) }
  black = rng.below(saturation)
  shots = List.filled_by(1 + rng.below(30), _ => Shot {
    samples: List.filled_by(shape.area(), _ => u16(min(rng.below(max_value * 3 / 2), max_value))),
    millis: [3000, 700, 1][rng.below(3)],
    offset: Offset { dx: i32(rng.below(7) - 3), dy: i32(rng.below(5) - 2) },
  })

  expected = plain.combine(shots, shape, rules, black)
  with_tool(() => {
    _ = expect_pixels_in_any_order(expected, shots, shape, max_value, rules, black, edit rng)
  })
}

test "random darks and flats give the plain version's result, in any order" (seed: u64)
    with scenarios {
  var rng = random.new(seed)
  shape = Shape { width: 1 + rng.below(30), height: 1 + rng.below(6) }
  max_value = [7, 255, 4095, 65_535][rng.below(4)]
  saturation = u16(max_value - rng.below(max_value / 3))
  rules = Rules { saturation, trim: rng.below(3), min_frames: 1 + rng.below(3) }
  black = rng.below(saturation)
  shots = random_shots(shape.area(), rules.trim, max_value, edit rng)
  expected = plain.correct_and_combine(shots, shape, rules, black)
  bad = plain.factors(shots, rules, black).count(factor => factor is none)
  with_tool(() => {
    summary = expect_pixels_in_any_order(expected, shots, shape, max_value, rules, black, edit rng)
    expect summary.contains(": {bad} bad position") == shots.any(shot => shot.kind is :flat)
  })
}
