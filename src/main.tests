// These tests run the real main on a simulated machine.
import random
import server/scenarios {
  CommandResult, check_all_or_nothing, read_file_bytes, run_command, write_file,
}
import sim
import ./exposure
import ./other_run
import ./pgm { Shape }
import ./plain { Pixel, Shot }
import ./samples
import ./shift { Offset }

fn with_tool(scene: fn()) {
  scenarios.run(main, autostart: false, files: [("in/frames.csv", "")], scene)
}

fn write_shots(shots: [Shot], shape: Shape, max_value: Int = 4095) {
  for at, shot in shots {
    write_file("in/{at}.pgm", samples.pgm_bytes(shot, shape, max_value))
  }

  write_file("in/frames.csv", samples.frame_list(shots))
}

fn output() -> List<u8> { read_file_bytes("out.fits") else panic("there's no output") }

fn output_pixels(area: Int) -> List<Pixel> { samples.pixels_in(output(), area) }

// A row of four pixels: faint corona, bright corona, a prominence, and an edge that drifts away.
const row = Shape { width: 4, height: 1 }

fn example() -> List<Shot> {
  still = Offset { dx: 0, dy: 0 }
  drifted = Offset { dx: 1, dy: 0 }
  [
    Shot { millis: 2000, offset: still, samples: [100, 4095, 4095, 150] },
    Shot { millis: 2000, offset: still, samples: [3000, 4000, 4095, 150] },
    Shot { millis: 2000, offset: drifted, samples: [0, 101, 4095, 4095] },
    Shot { millis: 2000, offset: drifted, samples: [0, 100, 20, 4095] },
    Shot { millis: 250, offset: still, samples: [100, 700, 4095, 106] },
    Shot { millis: 250, offset: still, samples: [100, 702, 4095, 106] },
    Shot { millis: 250, offset: drifted, samples: [0, 100, 701, 4095] },
  ]
}

const usual = "in out.fits --saturation 4000 --black 100"

test "an example that's worked out by hand" with scenarios {
  with_tool(() => {
    write_shots(example(), row)
    expect run_command(usual) == CommandResult {
      stdout: "2 s, 4 frames: 1 pixel\n1/4 s, 3 frames: 1 pixel\nmarked: 2 pixels\n",
    }

    expect output_pixels(4) == [
      Pixel { value: 128, count: 2 },
      Pixel { value: 601 * 8 * 256, count: 1 },
      Pixel { value: none, count: 0 },
      Pixel { value: none, count: 0 },
    ]
  })
}

test "the summary points out a burst that's too short to use" with scenarios {
  with_tool(() => {
    write_shots(example(), row)
    expect run_command("{usual} --min-frames 2").stdout
      .contains("1/4 s, 3 frames: 0 pixels (a burst needs 4 frames)\n")
  })
}

test "random expeditions match the plain version, in any order" (seed: u64) with scenarios {
  var rng = random.new(seed)
  shape = Shape { width: 1 + rng.below(30), height: 1 + rng.below(12) }
  max_value = [255, 4095, 65_535][rng.below(3)]
  saturation = u16(max_value - rng.below(max_value / 2) * rng.below(2))
  rules = Rules { saturation, trim: rng.below(3), min_frames: 1 + rng.below(3) }
  black = rng.below(saturation)
  var shots = List.filled_by(1 + rng.below(30), _ => Shot {
    samples: List.filled_by(shape.area(), _ => u16(min(rng.below(max_value * 3 / 2), max_value))),
    millis: [3000, 700, 1][rng.below(3)],
    offset: Offset { dx: i32(rng.below(7) - 3), dy: i32(rng.below(5) - 2) },
  })

  command = "in out.fits --saturation {saturation} --black {black}"
    + " --trim {rules.trim} --min-frames {rules.min_frames}"
  with_tool(() => {
    write_shots(shots, shape, max_value)
    result = run_command(command)
    expect result.exit_code == 0
    expect output_pixels(shape.area()) == plain.combine(shots, shape, rules, black)

    before = output()
    rng.shuffle(edit shots)
    write_shots(shots, shape, max_value)
    expect run_command(command) == result
    expect output() == before

    expect run_command("{command} --preview look.pgm") == result
    expect output() == before
    expect read_file_bytes("look.pgm") == samples.preview_of(before, shape)
  })
}

// Stacks a single pixel from its values in frames of 1 s and of 1/100 s, saturated at 1,000.
fn stack_pixel(long: [u16], short: [u16]) -> Pixel {
  still = Offset { dx: 0, dy: 0 }
  shots = long.map(value => Shot { millis: 1000, offset: still, samples: [value] })
    + short.map(value => Shot { millis: 10, offset: still, samples: [value] })
  write_shots(shots, Shape { width: 1, height: 1 })
  expect run_command("in out.fits --saturation 1000").exit_code == 0
  output_pixels(1)[0]
}

test "with no frame to spare, a speck that isn't saturated is still trimmed" with scenarios {
  (speck, value) = each((u16(0), 100), (u16(999), 101))
  with_tool(() => {
    expect stack_pixel([100, 101, speck], [1, 2, 3]) == Pixel { value: value * 256, count: 1 }
  })
}

test "a saturated speck can hand a pixel to a shorter exposure's clean frames" with scenarios {
  with_tool(() => {
    expect stack_pixel([100, 101, 4095], [1, 2, 3]) == Pixel { value: 200 * 256, count: 1 }

    // Those bound it even if their own burst has a speck, unless that leaves too few there too.
    expect stack_pixel([100, 101, 4095], [2, 3, 0]) == Pixel { value: 200 * 256, count: 1 }
    expect stack_pixel([100, 101, 4095], [2, 3, 999]) == Pixel { value: 300 * 256, count: 1 }
    expect stack_pixel([100, 101, 4095], [2, 3, 4095]) == Pixel { value: none, count: 0 }
  })
}

test "a dark speck can hand a pixel to a longer exposure's clean frames" with scenarios {
  with_tool(() => {
    expect stack_pixel([998, 999, 1000], [9, 10, 11]) == Pixel { value: 1000 * 256, count: 1 }
    expect stack_pixel([998, 999, 5], [9, 10, 11]) == Pixel { value: 998 * 256, count: 1 }
  })
}

// Writes frames of one row, each from its line of frames.csv and its samples as characters.
fn write_listed(frames: [(Str, Str)]) {
  var list = "file,exposure,dx,dy,kind\n"
  for (line, values) in frames {
    write_file("in/{line.cut(',').0}", "P5 {values.size} 1 255\n{values}")
    list.add("{line}\n")
  }

  write_file("in/frames.csv", list)
}

fn expect_stored(picture: [Int?], map: [Int]) {
  expect output_pixels(map.size).map(pixel => pixel.value) == picture
  expect output_pixels(map.size).map(pixel => pixel.count) == map
}

fn expect_totals(darks: Int, flats: Int) {
  expect output()[..2880].contains("NDARKS  = " + "{darks}".pad_start(20))
  expect output()[..2880].contains("NFLATS  = " + "{flats}".pad_start(20))
}

test "darks are subtracted before the shift" with scenarios {
  with_tool(() => {
    write_listed([
      ("a.pgm,1,0,0,light", ":ZP"),
      ("b.pgm,1,0,0,", `<\Q`),
      ("c.pgm,1,1,0,light", "7PG"),
      ("d1.pgm,1,0,0,dark", "0F2"),
      ("d2.pgm,1.0,,,dark", "0F2"),
      ("d3.pgm,1,0,0,dark", "1F2"),
      ("d4.pgm,1,0,0,dark", "<F2"),
    ])

    expect run_command("in out.fits --saturation 255")
      == CommandResult { stdout: "1 s, 3 frames, 4 darks: 2 pixels\nmarked: 1 pixel\n" }
    expect_stored([2560, 5376, none], [1, 1, 0])
    expect_totals(4, 0)
    expect run_command("in out.fits --saturation 255 --min-frames 2").stdout
      == "1 s, 3 frames, 4 darks: 0 pixels (a burst needs 4 frames)\nmarked: 3 pixels\n"
  })
}

test "a position that darks leave bad goes to a shorter exposure, which uses black" with scenarios {
  with_tool(() => {
    write_listed([
      ("a.pgm,1,0,0,light", "zdd"),
      ("b.pgm,1,0,0,light", "zdd"),
      ("c.pgm,1,0,0,light", "zdd"),
      ("e.pgm,1/4,0,0,light", "F<7"),
      ("f.pgm,1/4,0,0,light", "F<7"),
      ("g.pgm,1/4,0,0,light", "F<7"),
      ("d1.pgm,1,0,0,dark", "2z2"),
      ("d2.pgm,1,0,0,dark", "2Z2"),
      ("d3.pgm,1,0,0,dark", "2[2"),
    ])

    expect run_command("in out.fits --saturation 122 --black 40") == CommandResult {
      stdout: "1 s, 3 frames, 3 darks: 1 pixel\n1/4 s, 3 frames, 0 darks: 2 pixels\n"
        + "marked: 0 pixels\n",
    }

    expect_stored([30_720, 20_480, 12_800], [1, 1, 1])
  })
}

test "flats even out the response, and a weak one makes its position bad" with scenarios {
  with_tool(() => {
    write_listed([
      ("a.pgm,1,0,0,light", `HC"$(`),
      ("b.pgm,1,0,0,light", "ID#$("),
      ("c.pgm,1,0,0,light", "JE$$("),
      ("f1.pgm,1/100,0,0,flat", "of&%!"),
      ("f2.pgm,1/100,0,0,flat", "qh&%!"),
      ("f3.pgm,1/100,0,0,flat", "zq&%!"),
    ])

    expect run_command("in out.fits --saturation 255 --black 33") == CommandResult {
      stdout: "1 s, 3 frames, 0 darks: 3 pixels\n"
        + "flats, 1/100 s, 3 frames, 0 darks: 2 bad positions\nmarked: 2 pixels\n",
    }

    expect_stored([5120, 5048, 4096, none, none], [1, 1, 1, 0, 0])
    expect_totals(0, 3)
  })
}

test "flats have their own darks, and --min-frames doesn't apply to a set" with scenarios {
  with_tool(() => {
    write_listed([
      ("f.pgm,2,,,flat", "xPF"),
      ("fd.pgm,2,,,dark", "<2F"),
      ("a.pgm,1/2,0,0,light", "1<Z"),
      ("b.pgm,1/2,0,0,light", "2=Z"),
      ("d.pgm,0.5,0,0,dark", "222"),
    ])

    expect run_command("in out.fits --saturation 255 --black 33 --trim 0 --min-frames 2")
      == CommandResult {
        stdout: "1/2 s, 2 frames, 1 dark: 2 pixels\n"
          + "flats, 2 s, 1 frame, 1 dark: 1 bad position\nmarked: 1 pixel\n",
      }

    expect_stored([-96, 4032, none], [2, 2, 0])
    expect_totals(2, 1)
  })
}

// Any of the exposures may have darks. There may be flats, of a burst's time or their own.
fn random_shots(area: Int, trim: Int, max_value: Int, edit rng: random.Rng) -> List<Shot> {
  var groups = List<(plain.Kind, Int)>()
  for millis in [3000, 700, 1][rng.below(3)..] { groups.push((:light, millis)) }
  if rng.below(3) > 0 { groups.push((:flat, [9000, 700, 1][rng.below(3)])) }
  for millis in Set.of(groups.map(group => group.1)) {
    if rng.below(3) > 0 { groups.push((:dark, millis)) }
  }

  var shots = List<Shot>()
  for (kind, millis) in groups {
    for _ in 0..1 + if kind is :light { rng.below(12) } else { 2 * trim + rng.below(4) } {
      drift = Offset { dx: i32(rng.below(7) - 3), dy: i32(rng.below(3) - 1) }
      shots.push(Shot {
        samples: List.filled_by(area, _ => u16(rng.below(max_value + 1))),
        millis,
        offset: if kind is :light { drift } else { Offset { dx: 0, dy: 0 } },
        kind,
      })
    }
  }

  shots
}

test "random darks and flats give the plain version's result, in any order" (seed: u64)
    with scenarios {
  var rng = random.new(seed)
  shape = Shape { width: 1 + rng.below(30), height: 1 + rng.below(6) }
  max_value = [7, 255, 4095, 65_535][rng.below(4)]
  saturation = u16(max_value - rng.below(max_value / 3))
  rules = Rules { saturation, trim: rng.below(3), min_frames: 1 + rng.below(3) }
  black = rng.below(saturation)
  var shots = random_shots(shape.area(), rules.trim, max_value, edit rng)
  command = "in out.fits --saturation {saturation} --black {black}"
    + " --trim {rules.trim} --min-frames {rules.min_frames}"
  with_tool(() => {
    write_shots(shots, shape, max_value)
    result = run_command(command)
    expect result.exit_code == 0
    expect output_pixels(shape.area()) == plain.correct_and_combine(shots, shape, rules, black)

    bad = plain.factors(shots, rules, black).count(factor => factor is none)
    expect result.stdout.contains(": {bad} bad position") == shots.any(shot => shot.kind is :flat)

    before = output()
    rng.shuffle(edit shots)
    write_shots(shots, shape, max_value)
    expect run_command(command) == result
    expect output() == before

    expect run_command("{command} --preview look.pgm") == result
    expect output() == before
    expect read_file_bytes("look.pgm") == samples.preview_of(before, shape)
  })
}

test "a fixed pattern in all the frames of an exposure with darks changes nothing" (seed: u64)
    with scenarios {
  var rng = random.new(seed)
  shape = Shape { width: 1 + rng.below(30), height: 1 + rng.below(6) }
  var shots = random_shots(shape.area(), 1, 4095, edit rng)
  with_tool(() => {
    write_shots(shots, shape)
    result = run_command(usual)
    before = output()

    // Each exposure gets its own pattern, which stops short of saturating any usable value.
    for millis in Set.of(shots.filter(shot => shot.kind is :dark).map(shot => shot.millis)) {
      for at in 0..shape.area() {
        values =
          shots.filter_map(shot => if shot.millis == millis { shot.samples[at] } else { none })
        highest = values.filter(value => value < 4000).max() else continue
        added = u16(rng.below(4000 - highest))
        for edit shot in shots {
          if shot.millis == millis { shot.samples[at] = min(shot.samples[at] + added, 4095) }
        }
      }
    }

    write_shots(shots, shape)
    expect run_command(usual) == result
    expect output() == before
  })
}

test "a list whose sets can't be used is refused, and OUT stays as it was" with scenarios {
  (lines, message) = each(
    (
      "d1.pgm,1/10,0,0,dark d2.pgm,1/10,0,0,dark d3.pgm,1/10,0,0,dark",
      "it lists darks of 1/10 s, but no lights or flats of that time",
    ),
    (
      "d1.pgm,1,0,0,dark d2.pgm,1,0,0,dark",
      "a set of darks needs 3 frames with --trim 1, but the one of 1 s has 2",
    ),
    (
      "f1.pgm,1/100,0,0,flat f2.pgm,1/125,0,0,flat",
      "the flats have different exposure times, 1/100 s and 1/125 s",
    ),
    ("f.pgm,2,,,flat", "a set of flats needs 3 frames with --trim 1, but the one of 2 s has 1"),
    ("z.pgm,1,0,0,bias", "the kind has to be light, dark or flat, on line 5"),
  )

  lights = ["a.pgm,1,0,0,light", "b.pgm,1,0,0,light", "c.pgm,1,0,0,light"]
  with_tool(() => {
    write_listed(lights.map(line => (line, "PZ")) + lines.words().map(line => (line, "22")))
    write_file("out.fits", samples.earlier_result())
    expect run_command("in out.fits --saturation 255")
      == CommandResult { exit_code: 1, stderr: "stacker: frames.csv: {message}\n" }
    expect output() == samples.earlier_result().bytes
  })
}

test "a set's files are checked as a light's are" with scenarios {
  kind = each("dark", "flat")
  command = "in out.fits --saturation 255 --trim 0"
  with_tool(() => {
    write_listed([("a.pgm,1,0,0,", "PZ"), ("s.pgm,1,,,{kind}", "222")])
    expect_refusal(
      command,
      "in/s.pgm: it's 3x1 with values up to 255, but in/a.pgm is 2x1 with values up to 255",
    )

    write_file("in/s.pgm", "P5 2 1 255\n222")
    expect_refusal(command, "in/s.pgm: it has 14 bytes, but its header calls for 13")
    write_file("in/s.pgm", "P5 2 1 255\n22")
    expect_refusal(
      command.replace("out.fits", "in/s.pgm"),
      "in/s.pgm: it's an input, so it can't be the output",
    )
  })
}

fn expect_refusal(command: Str, message: Str) {
  expect run_command(command) == CommandResult { exit_code: 1, stderr: "stacker: {message}\n" }
  expect read_file_bytes("out.fits") is none
}

test "frames that can't be combined are refused" with scenarios {
  with_tool(() => {
    expect_refusal(usual, "frames.csv: it lists no frames")
    write_shots(example(), row)
    expect_refusal(
      "in out.fits --saturation 4096",
      "in/0.pgm: its values stop at 4095, which is below --saturation",
    )

    first = "but in/0.pgm is 4x1 with values up to 4095"
    write_file("in/5.pgm", "P5 2 2 4095\n12345678")
    expect_refusal(usual, "in/5.pgm: it's 2x2 with values up to 4095, {first}")
    write_file("in/5.pgm", "P5 4 1 9000\n12345678")
    expect_refusal(usual, "in/5.pgm: it's 4x1 with values up to 9000, {first}")
    write_file("in/frames.csv", "file,exposure,dx,dy\nlost.pgm,1,0,0\n")
    expect_refusal(usual, "in/lost.pgm: no such file or folder")
    write_file("in/frames.csv", "file,exposure,dx,dy\n../a.pgm,1,0,0\n")
    expect_refusal(
      usual,
      `frames.csv: "../a.pgm" isn't a path inside the folder, such as a.pgm or long/a.pgm`,
    )
  })
}

test "a wrong command line exits with 2" with scenarios {
  options = each("", "--saturation 0", "--saturation 9 --black 9", "--saturation 9 --min-frames 0")
  with_tool(() => { expect run_command("in out.fits {options}").exit_code == 2 })
}

test "the output can't replace an input" with scenarios {
  input = each("in/6.pgm", "in/frames.csv")
  with_tool(() => {
    write_shots(example(), row)
    before = read_file_bytes(input)
    expect_refusal(
      "in {input} --saturation 4000",
      "{input}: it's an input, so it can't be the output",
    )
    expect read_file_bytes(input) == before
  })
}

test "the output can't replace a frame that isn't listed" with scenarios {
  with_tool(() => {
    write_shots(example(), row)
    write_file("in/spare.pgm", "P5 1 1 255\nA")
    expect run_command("in in/spare.pgm --saturation 4000") == not_replaced("in/spare.pgm")
    expect scenarios.read_file("in/spare.pgm") == "P5 1 1 255\nA"
  })
}

test "a run leaves every frame as it was, whichever file it's told to replace" (seed: u64)
    with scenarios {
  var rng = random.new(seed)
  others = ["in/spare.pgm", "in/rejected/a.PGM", "2024/a.pgm", "misnamed.fits"]
  frames = List.filled_by(example().size, at => "in/{at}.pgm") + others.map(name => Text(name))
  with_tool(() => {
    write_shots(example(), row)

    // These have any shape, and most are damaged, but they may be all that's left of a frame.
    for name in others {
      gap = [" ", "\n", "\r\n", "\t", "#{"x".repeat(rng.below(600))}\n"][rng.below(5)]
      header = "P5{gap}{rng.below(4)} {rng.below(4)} {rng.below(70_000)}\n"
      write_file(name, (header + "x".repeat(rng.below(20))).first_bytes(2 + rng.below(700)))
    }

    before = frames.map(name => read_file_bytes(name))
    for out in frames {
      expect run_command("in {out} --saturation 4000").exit_code == 1
    }

    // A result can still go among the frames, and be replaced there.
    for _ in 0..2 {
      expect run_command("in in/out.fits --saturation 4000").exit_code == 0
    }

    expect frames.map(name => read_file_bytes(name)) == before
  })
}

fn write_three_frames() {
  write_file("in/frames.csv", "file,exposure,dx,dy\na.pgm,1,0,0\nb.pgm,1,0,0\nc.pgm,1,0,0\n")
  for (name, values) in [("a", "AB"), ("b", "CD"), ("c", "Ez")] {
    write_file("in/{name}.pgm", "P5 2 1 255\n{values}")
  }
}

fn not_replaced(out: Str) -> CommandResult {
  CommandResult {
    exit_code: 1,
    stderr: "stacker: {out}: it isn't an earlier result, so it can't be replaced\n",
  }
}

test "the output can't replace a camera's file, notes or another folder's list" with scenarios {
  camera_fits = samples.fits_header([
    "SIMPLE  =                    T",
    "BITPIX  =                    8",
    "NAXIS   =                    2",
    "NAXIS1  =                   60",
    "NAXIS2  =                   48",
    "SATLEVEL=                  255",
    "COMMENT stack this with MINFRAME= 3",
    "END",
  ])

  (out, contents) = each(
    ("in/IMG_0412.CR2", "II*" + "raw ".repeat(800)),
    ("light_001.fits", camera_fits + "A".repeat(2880)),
    ("notes.txt", Text("SIMPLE  = T\nSATLEVEL= 255\nMINFRAME= 1\n")),
    ("2024/frames.csv", Text("file,exposure,dx,dy\na.pgm,1,0,0\n")),
  )

  with_tool(() => {
    write_three_frames()
    write_file(out, contents)
    expect run_command("in {out} --saturation 255") == not_replaced(out)
    expect scenarios.read_file(out) == contents
  })
}

test "the output replaces an empty file, and then another folder's result" with scenarios {
  with_tool(() => {
    var list = "file,exposure,dx,dy\n"
    for (name, values) in [("a", "ABC"), ("b", "DEF"), ("c", "GHz"), ("d", "JKz")] {
      write_file("2024/{name}.pgm", "P5 3 1 255\n{values}")
      list.add("{name}.pgm,1,0,0\n")
    }

    write_file("2024/frames.csv", list)
    write_file("empty", "")
    expect run_command("2024 empty --saturation 122")
      == CommandResult { stdout: "1 s, 4 frames: 2 pixels\nmarked: 1 pixel\n" }

    write_three_frames()
    for out in ["empty", "out.fits"] {
      expect run_command("in {out} --saturation 122 --trim 0")
        == CommandResult { stdout: "1 s, 3 frames: 2 pixels\nmarked: 0 pixels\n" }
    }

    expect read_file_bytes("empty") == output()
  })
}

// The cards of a result that another program has edited, moving some and adding its own.
fn edited_cards(edit rng: random.Rng) -> List<Text> {
  others = ["OBJECT  = 'Sun'", "HISTORY SATLEVEL= 9", "COMMENT MINFRAME= 3", "ENDTIME = 5", ""]
  var cards = List.filled_by(rng.below(34), _ => Text(others[rng.below(others.size)]))
  cards.append(["SATLEVEL= 255", "MINFRAME=                    1 / fewest values"])
  rng.shuffle(edit cards)
  cards.insert(0, "SIMPLE  =                    T")

  // A longer header ends in a later record.
  if cards.size < 36 { cards.push("END") }
  cards
}

// Each of these lacks just one of the things that make a result.
fn near_misses(cards: [Text], edit rng: random.Rng) -> List<List<u8>> {
  header = samples.fits_header(cards)
  var misses: List<Text> = [
    header.first_bytes(1 + rng.below(2879)),
    header.first_bytes(2879),
    header[80..160] + header[..80] + header[160..],
    // A shift of 72 would make a real card of a comment's text, so that one is changed.
    header[..80]
      + " ".repeat(1 + rng.below(79))
      + header[80..].replace("SATLEVEL= 9", "was cropped"),
  ]

  for key in ["SIMPLE  ", "SATLEVEL", "MINFRAME"] {
    at = cards.find_where(card => card.starts_with(key)) else panic("a result has that card")
    for other in ["", "COMMENT {key}= 1", "{key}S= 1", "{key} was 1", "{key.lower_ascii()}= 1"] {
      misses.push(samples.fits_header(cards[..at] + [other] + cards[at + 1..]))
    }

    misses.push(samples.fits_header(cards[..at] + ["END"] + cards[at..]))
  }

  var binary = copy header.bytes
  binary[rng.below(2880)] = [u8(0), '\n', 31, 127, 255][rng.below(5)]
  misses.map(text => copy text.bytes) + [binary]
}

test "a file is replaced just if it's an earlier result, whatever its name" (seed: u64)
    with scenarios {
  var rng = random.new(seed)
  out = ["out.fits", "in/IMG_0412.CR2", "in/spare.pgm", "2024/frames.csv"][rng.below(4)]
  cards = edited_cards(edit rng)
  with_tool(() => {
    write_three_frames()
    for contents in near_misses(cards, edit rng) {
      write_file(out, contents)
      expect run_command("in {out} --saturation 255") == not_replaced(out)
      expect read_file_bytes(out) == contents and files_on_disk() == 5
    }

    pixels = List.filled_by(rng.below(100), _ => u8(rng.below(256)))
    write_file(out, concat([samples.fits_header(cards), pixels]))
    for name in [out, "new.fits"] {
      expect run_command("in {name} --saturation 255").exit_code == 0
    }

    expect read_file_bytes(out) == read_file_bytes("new.fits")
  })
}

fn files_on_disk() -> Int { scenarios.main_host().edit_disk(disk => disk.files.size) }

test "a file that's put at OUT before the last look is kept" with scenarios {
  has_result = each(false, true)
  with_tool(() => {
    write_three_frames()

    // Another program writes the file before each of the run's file operations in turn.
    var operation = 1, lost_at = List<Int>()
    loop {
      scenarios.remove_file("out.fits")
      if has_result { write_file("out.fits", samples.earlier_result()) }
      before = read_file_bytes("out.fits")
      (result, was_saved) = sim.pause_at_file_operation(
        operation,
        1m,
        () => run_command("in out.fits --saturation 255"),
        _ => {
          is_saved = read_file_bytes("out.fits") != before
          write_file("out.fits", "a camera's file")
          is_saved
        },
      )

      if was_saved != false { break }
      if output() == "a camera's file".bytes {
        expect result == not_replaced("out.fits") and files_on_disk() == 5
      } else {
        lost_at.push(operation)
      }

      operation += 1
    }

    // The system can't check a file and replace it in one step. After the last look, the file is
    // closed if there was one, and the library's commit takes four operations to rename the draft.
    unguarded = Int(has_result) + 4
    expect lost_at == List.filled_by(unguarded, at => operation - unguarded + at)
  })
}

test "whatever fails, the output is the old one or the whole new one" with scenarios {
  with_tool(() => {
    write_shots(example(), row)
    write_file("out.fits", samples.earlier_result())
    check_all_or_nothing(usual)
  })
}

test "two runs at once can replace each other's result" with scenarios {
  with_tool(() => {
    write_three_frames()
    scenarios.check_concurrent("in out.fits --saturation 255", "in out.fits --saturation 122")
  })
}

fn expect_preview(
  options: Str,
  summary: Str,
  width: pgm.Side,
  greys: [u8],
  name: Str = "look.pgm",
) {
  expect run_command("in out.fits {options} --preview '{name}'")
    == CommandResult { stdout: summary }
  expect read_file_bytes(name)
    == samples.preview_bytes(Shape { width, height: greys.size / width }, greys)
}

test "a preview is saved, and running again brings it up to date" with scenarios {
  with_tool(() => {
    write_three_frames()
    for (name, values) in [("a", "@ABDdz"), ("b", "@ABDez"), ("c", "@BnEfx")] {
      write_file("in/{name}.pgm", "P5 3 2 255\n{values}")
    }

    expect_preview("--saturation 122 --black 65", "1 s, 3 frames: 5 pixels\nmarked: 1 pixel\n", 3, [
      0, 0, 10, 20, 52, 255,
    ])
    expect_preview(
      "--saturation 122 --black 65 --trim 0",
      "1 s, 3 frames: 6 pixels\nmarked: 0 pixels\n",
      3,
      [0, 4, 40, 21, 52, 58],
    )
  })
}

test "the brightest pixels stop short of the marked ones' grey" with scenarios {
  with_tool(() => {
    write_listed([("a.pgm,1,0,0,light", "g~~~~"), ("b.pgm,1/1000000,0,0,light", "()TU}")])
    expect_preview(
      "--saturation 126 --black 40 --trim 0",
      "1 s, 1 frame: 1 pixel\n1/1000000 s, 1 frame: 4 pixels\nmarked: 0 pixels\n",
      5,
      [60, 199, 253, 254, 254],
    )
  })
}

test "a preview of shifted frames has its top row first, and can go among them" with scenarios {
  with_tool(() => {
    write_file(
      "in/frames.csv",
      "file,exposure,dx,dy,kind\na.pgm,2,0,1,light\nb.pgm,1/4,1,0,light\n",
    )
    write_file("in/a.pgm", "P5 2 3 255\nZZ/z7G")
    write_file("in/b.pgm", "P5 2 3 255\nZ8ZZZ,")
    expect_preview(
      "--saturation 122 --black 40 --trim 0",
      "2 s, 1 frame: 3 pixels\n1/4 s, 1 frame: 1 pixel\nmarked: 2 pixels\n",
      2,
      [30, 255, 40, 50, 50, 255],
      "in/quick look",
    )
  })
}

test "a preview shows the corrected picture" with scenarios {
  with_tool(() => {
    write_listed([
      ("a.pgm,1,0,0,light", "<FF"),
      ("b.pgm,1,0,0,light", "=FF"),
      ("c.pgm,1,0,0,dark", "222"),
      ("d.pgm,1/100,0,0,flat", "Fd("),
    ])
    expect_preview(
      "--saturation 255 --black 40 --trim 0",
      "1 s, 2 frames, 1 dark: 2 pixels\n"
        + "flats, 1/100 s, 1 frame, 0 darks: 1 bad position\nmarked: 1 pixel\n",
      3,
      [40, 40, 255],
    )
  })
}

test "--preview needs a name, as --help says" with scenarios {
  name = each("", "''", "--trim=0")
  with_tool(() => {
    write_three_frames()
    result = run_command("in out.fits --saturation 122 --preview {name}")
    expect result.exit_code == 2 and result.stdout == "" and result.stderr.contains("--preview")
    expect files_on_disk() == 4
    expect run_command("--help").stdout.contains("--preview FILE")
  })
}

const previewed = "in out.fits --saturation 255 --preview"

fn not_a_preview(name: Str) -> Text {
  "{name}: it isn't an earlier preview, so it can't be replaced"
}

test "a preview replaces only an empty file or an earlier preview" with scenarios {
  with_tool(() => {
    write_three_frames()
    write_file("in/spare.pgm", "P5\n# my camera\n2 1\n255\nAB")
    write_file("notes.txt", "# Eclipse Frame Stacker preview\n")
    write_file("best.fits", samples.earlier_result())
    for name in ["in/a.pgm", "in/frames.csv", "in/spare.pgm", "notes.txt", "best.fits"] {
      before = read_file_bytes(name)
      expect_refusal("{previewed} {name}", not_a_preview(name))
      expect read_file_bytes(name) == before and files_on_disk() == 7
    }

    for contents in [List<u8>(), samples.earlier_preview()] {
      write_file("notes.txt", contents)
      expect run_command("{previewed} notes.txt").exit_code == 0
      expect read_file_bytes("notes.txt")
        == samples.preview_of(output(), Shape { width: 2, height: 1 })
    }

    expect run_command("in notes.txt --saturation 255") == not_replaced("notes.txt")
  })
}

test "an earlier preview that's listed as a frame isn't replaced" with scenarios {
  kind = each("light", "dark", "flat")
  name = each("in/look.pgm", "in/../in/look.pgm")
  with_tool(() => {
    write_listed([("a.pgm,1,0,0,", "PZ"), ("look.pgm,1,0,0,{kind}", "")])
    write_file("in/look.pgm", samples.earlier_preview())
    expect_refusal(
      "{previewed} {name} --trim 0",
      "{name}: it's an input, so it can't be the output",
    )
    expect read_file_bytes("in/look.pgm") == samples.earlier_preview()
  })
}

test "a preview that has nowhere to go is named, and OUT isn't saved" with scenarios {
  (name, message) = each(
    ("out.fits", "it's OUT, so it can't be the preview too"),
    ("./out.fits", "it's OUT, so it can't be the preview too"),
    ("in/../out.fits", "it's OUT, so it can't be the preview too"),
    ("lost/look.pgm", "no such file or folder"),
    ("in", "it isn't an earlier preview, so it can't be replaced"),
  )

  with_tool(() => {
    write_three_frames()
    expect_refusal("{previewed} {name}", "{name}: {message}")
    expect files_on_disk() == 4
  })
}

fn saved_pair() -> (List<u8>?, List<u8>?) {
  (read_file_bytes("out.fits"), read_file_bytes("look.pgm"))
}

fn write_earlier_pair() {
  write_file("out.fits", samples.earlier_result())
  write_file("look.pgm", samples.earlier_preview())
}

fn is_matching_pair() -> Bool {
  if output() == samples.earlier_result().bytes {
    return saved_pair().1 == samples.earlier_preview()
  }

  saved_pair().1 == samples.preview_of(output(), Shape { width: 2, height: 1 })
}

test "a file that's put at either name before the last looks is kept, and so is the other"
    with scenarios {
  name = each("out.fits", "look.pgm")
  with_tool(() => {
    write_three_frames()
    var operation = 1, lost_at = List<Int>()
    loop {
      write_earlier_pair()
      before = saved_pair()
      (result, some(some(arrived))) = sim.pause_at_file_operation(
        operation,
        1m,
        () => run_command("{previewed} look.pgm"),
        _ => {
          if saved_pair() != before { return none }
          write_file(name, "a camera's file")
          some(saved_pair())
        },
      ) else break

      if saved_pair() == arrived {
        expect result.exit_code == 1 and result.stderr.contains(name) and files_on_disk() == 6
      } else {
        lost_at.push(operation)
      }

      operation += 1
    }

    // After its last look a file is closed, and the first rename takes three operations. The
    // preview's check comes after OUT's.
    unguarded = if name == "out.fits" { 7 } else { 4 }
    expect lost_at == List.filled_by(unguarded, at => operation - unguarded + at)
  })
}

test "a kill or another run can part the two files only between their renames" with scenarios {
  is_killed = each(true, false)
  with_tool(() => {
    write_three_frames()
    var operation = 1, parted_at = List<Int>()
    loop {
      write_earlier_pair()
      (result, some(_)) = sim.pause_at_file_operation(
        operation,
        1m,
        () => run_command("{previewed} look.pgm"),
        caller => {
          if is_killed {
            sim.kill(caller)
          } else {
            expect run_command("{previewed} look.pgm --black 60").exit_code == 0
          }
        },
      ) else break

      expect is_killed or result.exit_code == 0
      if not is_matching_pair() { parted_at.push(operation) }
      expect run_command("{previewed} look.pgm").exit_code == 0
      expect is_matching_pair() and files_on_disk() == 6
      operation += 1
    }

    // These run from the first rename to the second, and include the two of `draft.is_at`.
    expect parted_at == List.filled_by(5, at => parted_at[0] + at)
  })
}

// Writes frames.csv as it's given, and frames of one row from their samples as characters.
fn write_folder(list: Str, frames: [(Str, Str)]) {
  write_file("in/frames.csv", list)
  for (name, values) in frames { write_file("in/{name}", "P5 {values.size} 1 255\n{values}") }
}

const untrimmed = "in out.fits --saturation 122 --trim 0"

test "a column headed Kind gives the kinds" with scenarios {
  with_tool(() => {
    write_folder("file,exposure,dx,dy,Kind\na.pgm,1,0,0,light\nd.pgm,1,0,0,dark\n", [
      ("a.pgm", "d"),
      ("d.pgm", "("),
    ])
    expect run_command(untrimmed)
      == CommandResult { stdout: "1 s, 1 frame, 1 dark: 1 pixel\nmarked: 0 pixels\n" }
    expect_stored([60 * 256], [1])
  })
}

test "a dark in a column headed type is refused" with scenarios {
  with_tool(() => {
    write_folder("file,exposure,dx,dy,type\na.pgm,1,0,0,Light\nd.pgm,1,0,0,Dark\n", [
      ("a.pgm", "d"),
      ("d.pgm", "("),
    ])
    expect_refusal(
      untrimmed,
      "frames.csv: it needs a kind column, since a cell says Dark, on line 3",
    )
  })
}

fn needs_black(shot: Str) -> Text {
  "frames.csv: it lists darks, but none for the {shot}, so --black has to be given"
}

test "a burst with no darks needs --black if another has some" with scenarios {
  with_tool(() => {
    write_listed([
      ("a.pgm,1,0,0,light", "zd"),
      ("b.pgm,1/100,0,0,light", "rA"),
      ("d.pgm,1,,,dark", "@@"),
    ])
    expect_refusal(untrimmed, needs_black("lights of 1/100 s"))
    for (black, inner, outer) in [(0, 11_400, 36), (64, 5000, 36)] {
      expect run_command("{untrimmed} --black {black}") == CommandResult {
        stdout: "1 s, 1 frame, 1 dark: 1 pixel\n1/100 s, 1 frame, 0 darks: 1 pixel\nmarked: 0 pixels\n",
      }

      expect_stored([inner * 256, outer * 256], [1, 1])
    }
  })
}

test "flats with no darks need --black if a burst has some" with scenarios {
  with_tool(() => {
    write_listed([
      ("a.pgm,1,0,0,light", "TJ"),
      ("d.pgm,1,,,dark", "@@"),
      ("f.pgm,1/100,,,flat", "hT"),
    ])
    expect_refusal(untrimmed, needs_black("flats of 1/100 s"))
  })
}

test "without --black, darks take the sensor's level out of every exposure, or the list is refused" (
  seed: u64,
) with scenarios {
  var rng = random.new(seed)
  shape = Shape { width: 1 + rng.below(12), height: 1 + rng.below(3) }
  var shots = random_shots(shape.area(), 0, 1000, edit rng)
  command = "in out.fits --saturation 4000 --trim 0"
  dark_times = shots.filter(shot => shot.kind is :dark).map(shot => shot.millis)
  lacking = shots.filter(shot => not dark_times.has(shot.millis)).map(shot => {
    time = exposure.Exposure.read("{shot.millis}/1000") else panic("that's a time")
    "stacker: {needs_black("{shot.kind.name}s of {time.text()} s")}\n"
  })

  with_tool(() => {
    write_shots(shots, shape)
    result = run_command(command)
    if not dark_times.is_empty() and not lacking.is_empty() {
      expect result.exit_code == 1 and lacking.has(result.stderr)
      expect read_file_bytes("out.fits") is none
      expect run_command("{command} --black 0").exit_code == 0
      return
    }

    before = output()
    expect result.exit_code == 0 and run_command("{command} --black 0") == result
    expect output() == before
    if dark_times.is_empty() { return }

    level = u16(1 + rng.below(2000))
    for edit shot in shots { shot.samples = shot.samples.map(value => value + level) }
    write_shots(shots, shape)
    expect run_command(command) == result and output() == before
  })
}

test "ditto marks in a column of notes are refused" with scenarios {
  list = "file,exposure,dx,dy,note\na.pgm,1,0,0,cloud\n"
    + ["b", "c", "d", "e"].map(name => "{name}.pgm,1,0,0,\"\n").join("")
  with_tool(() => {
    write_folder(list, [
      ("a.pgm", "("),
      ("b.pgm", "2"),
      ("c.pgm", "<"),
      ("d.pgm", "F"),
      ("e.pgm", "P"),
    ])
    expect_refusal(
      "in out.fits --saturation 122",
      "frames.csv: a quote isn't closed, and a cell can't span lines, on line 3",
    )
  })
}

test "runs that start while another removes leftovers keep their files" with scenarios {
  with_tool(() => {
    write_three_frames()
    var operation = 1
    loop {
      // These are dropped at once, so the runs that start later can take their names.
      _ = List.filled_by(3, _ => other_run.start("out.fits"))
      (result, some(started)) = sim.pause_at_file_operation(
        operation,
        1m,
        () => run_command("in out.fits --saturation 255"),
        _ => List.filled_by(3, _ => other_run.start("out.fits")),
      ) else break

      expect result.exit_code == 0
      expect io.list_names(".").filter(name => name.starts_with("."))
        == started.map(other => other.path).sorted()
      operation += 1
    }

    expect operation > 1 and files_on_disk() == 5
  })
}

test "./ in a frame's name changes nothing" with scenarios {
  with_tool(() => {
    write_folder("file,exposure,dx,dy\n./a.pgm,1,0,0\n./long/./b.pgm,1,0,0\nc.pgm,1,0,0\n", [
      ("a.pgm", "("),
      ("long/b.pgm", "2"),
      ("c.pgm", "Z"),
    ])
    expect run_command("in out.fits --saturation 122")
      == CommandResult { stdout: "1 s, 3 frames: 1 pixel\nmarked: 0 pixels\n" }
    expect_stored([50 * 256], [1])
  })
}

test "a.pgm and ./a.pgm are one frame that's listed twice" with scenarios {
  with_tool(() => {
    write_folder("file,exposure,dx,dy\na.pgm,1,0,0\nb.pgm,1,0,0\n./a.pgm,1,0,0\n", [
      ("a.pgm", "("),
      ("b.pgm", "2"),
    ])
    expect_refusal("in out.fits --saturation 122", "frames.csv: ./a.pgm is listed twice, on line 4")
  })
}

test "a spreadsheet's empty rows are blank lines" with scenarios {
  with_tool(() => {
    write_folder(
      ",,,,\nFile,Exposure,DX,DY,Note\n./a.pgm,1,0,0,\"cloud, thin\"\n,,,,\n"
        + "./long/./b.pgm,1,0,0,dark sky\n , , \nc.pgm,1,0,0,\n,,,,\n",
      [("a.pgm", "("), ("long/b.pgm", "2"), ("c.pgm", "Z")],
    )
    expect run_command("in out.fits --saturation 122")
      == CommandResult { stdout: "1 s, 3 frames: 1 pixel\nmarked: 0 pixels\n" }
    expect_stored([50 * 256], [1])
  })
}

test "of two faults, a run reports the one that it looks for first" with scenarios {
  (lines, files, start) = each(
    ("a.pgm,0,0,0,", "out.fits --preview notes.txt", "notes.txt: it isn't an earlier preview"),
    ("a.pgm,1,0,0, d.pgm,2,,,dark", "in/frames.csv", "frames.csv: it lists darks of 2 s"),
    ("../a.pgm,1,0,0,", "in/frames.csv", "in/frames.csv: it's an input"),
    ("../a.pgm,1,0,0,", "out.fits --preview out.fits", `frames.csv: "../a.pgm" isn't a path`),
    ("empty,1,0,0,", "in/empty --preview in/empty", "in/empty: it's OUT"),
    ("empty,1,0,0,", "notes.txt --preview in/empty", "in/empty: it's an input"),
    ("empty,1,0,0, b.pgm,2,0,0, d.pgm,2,,,dark", "in/empty", "in/empty: it's an input"),
    ("a.pgm,1,0,0, b.pgm,2,0,0, d.pgm,2,,,dark", "notes.txt", "notes.txt: it isn't an earlier"),
    ("a.pgm,1,0,0, b.pgm,2,0,0, d.pgm,2,,,dark", "out.fits", "frames.csv: it lists darks, but"),
    ("a.pgm,1,0,0, d.pgm,1,,,dark", "out.fits", "frames.csv: a set of darks needs 3 frames"),
  )

  // Every frame is missing or empty, which is found last.
  with_tool(() => {
    write_file("in/frames.csv", "file,exposure,dx,dy,kind\n" + lines.replace(" ", "\n"))
    write_file("in/empty", "")
    write_file("notes.txt", "mine")
    result = run_command("in {files} --saturation 122")
    expect result.exit_code == 1 and result.stderr.starts_with("stacker: {start}")
  })
}

test "one time can be written several ways, and a burst of one gives nothing" with scenarios {
  with_tool(() => {
    write_folder(
      "file,exposure,dx,dy\nb.pgm,0.5,0,0\na.pgm,2,0,0\nc.pgm,1/2,0,0\nd.pgm,2/4,0,0\n",
      [("a.pgm", "dd"), ("b.pgm", "(2"), ("c.pgm", "2<"), ("d.pgm", "ZF")],
    )
    expect run_command("in out.fits --saturation 122") == CommandResult {
      stdout: "2 s, 1 frame: 0 pixels (a burst needs 3 frames)\n1/2 s, 3 frames: 2 pixels\n"
        + "marked: 0 pixels\n",
    }

    expect_stored([200 * 256, 240 * 256], [1, 1])
  })
}

test "the map counts the frames that cover a pixel and aren't saturated" with scenarios {
  with_tool(() => {
    write_file("in/frames.csv", "file,exposure,dx,dy\na.pgm,1,0,0\nb.pgm,1,-1,0\n")
    write_file("in/a.pgm", "P5\n# my camera\n2 2\n65535\nAAABACzz")
    write_file("in/b.pgm", "P5 2 2 65535\nAEAAzzAA")
    expect run_command("in out.fits --saturation 31354 --black 16700 --trim 0")
      == CommandResult { stdout: "1 s, 2 frames: 3 pixels\nmarked: 1 pixel\n" }
    expect_stored([5 * 256, 15 * 128, 7 * 256, none], [1, 2, 1, 0])
  })
}

test "--min-frames hands a pixel to a shorter exposure" with scenarios {
  with_tool(() => {
    write_listed([
      ("a.pgm,1,0,0,", "dd"),
      ("b.pgm,1,0,0,", "fz"),
      ("c.pgm,1/10,0,0,", "!("),
      ("d.pgm,1/10,0,0,", "!)"),
    ])
    expect run_command("{untrimmed} --min-frames 2") == CommandResult {
      stdout: "1 s, 2 frames: 1 pixel\n1/10 s, 2 frames: 1 pixel\nmarked: 0 pixels\n",
    }

    expect_stored([101 * 256, 405 * 256], [2, 2])
  })
}

test "one set of darks serves a burst and flats of the same time" with scenarios {
  with_tool(() => {
    write_listed([("a.pgm,1,0,0,light", "FF"), ("d.pgm,1,,,dark", "(("), ("f.pgm,1,,,flat", "dF")])
    expect run_command(untrimmed) == CommandResult {
      stdout: "1 s, 1 frame, 1 dark: 2 pixels\nflats, 1 s, 1 frame, 1 dark: 0 bad positions\n"
        + "marked: 0 pixels\n",
    }

    expect_stored([45 * 128, 45 * 256], [1, 1])
    expect_totals(1, 1)
  })
}

test "flats that are all saturated mark every pixel" with scenarios {
  with_tool(() => {
    write_listed([("a.pgm,1,0,0,light", "22"), ("f.pgm,1/100,,,flat", "zz")])
    expect run_command(untrimmed) == CommandResult {
      stdout: "1 s, 1 frame, 0 darks: 0 pixels\n"
        + "flats, 1/100 s, 1 frame, 0 darks: 2 bad positions\nmarked: 2 pixels\n",
    }

    expect_stored([none, none], [0, 0])
  })
}

test "a shorter exposure's frame of another size is refused, and so is too high a level"
    with scenarios {
  with_tool(() => {
    write_listed([("a.pgm,1,0,0,", "dd"), ("b.pgm,1/10,0,0,", "(((")])
    expect_refusal(
      untrimmed,
      "in/b.pgm: it's 3x1 with values up to 255, but in/a.pgm is 2x1 with values up to 255",
    )

    write_listed([("a.pgm,1,0,0,", "dd")])
    expect_refusal(
      "in out.fits --saturation 256 --trim 0",
      "in/a.pgm: its values stop at 255, which is below --saturation",
    )
  })
}
