// What darks and flats do to the picture (rules 1 and 7), and when they're refused.
import random
import server/scenarios { CommandResult, read_file_bytes, run_command, write_file }
import ../exposure
import ../pgm { Shape }
import ../samples { from_rows, from_shots }
import ./tool {
  expect_refusal, expect_stored, output, random_shots, refusal, untrimmed, usual, with_tool,
  write_folder,
}

fn expect_totals(darks: Int, flats: Int) {
  expect output()[..2880].contains("NDARKS  = " + "{darks}".pad_start(20))
  expect output()[..2880].contains("NFLATS  = " + "{flats}".pad_start(20))
}

test "darks are subtracted before the shift" with scenarios {
  with_tool(() => {
    write_folder(from_rows([
      ("a.pgm,1,0,0,light", ":ZP"),
      ("b.pgm,1,0,0,", `<\Q`),
      ("c.pgm,1,1,0,light", "7PG"),
      ("d1.pgm,1,0,0,dark", "0F2"),
      ("d2.pgm,1.0,,,dark", "0F2"),
      ("d3.pgm,1,0,0,dark", "1F2"),
      ("d4.pgm,1,0,0,dark", "<F2"),
    ]))

    expect run_command("in out.fits --saturation 255")
      == CommandResult { stdout: "1 s, 3 frames, 4 darks: 2 pixels\nmarked: 1 pixel\n" }
    expect_stored([2560, 5376, none], [1, 1, 0])
    expect_totals(4, 0)
    expect run_command("in out.fits --saturation 255 --min-frames 2").stdout
      == "1 s, 3 frames, 4 darks: 0 pixels (a burst needs 4 frames)\nmarked: 3 pixels\n"
  })
}

test "a position that darks leave bad goes to a shorter exposure, which uses black" with scenarios {
  with_tool(() => {
    write_folder(from_rows([
      ("a.pgm,1,0,0,light", "zdd"),
      ("b.pgm,1,0,0,light", "zdd"),
      ("c.pgm,1,0,0,light", "zdd"),
      ("e.pgm,1/4,0,0,light", "F<7"),
      ("f.pgm,1/4,0,0,light", "F<7"),
      ("g.pgm,1/4,0,0,light", "F<7"),
      ("d1.pgm,1,0,0,dark", "2z2"),
      ("d2.pgm,1,0,0,dark", "2Z2"),
      ("d3.pgm,1,0,0,dark", "2[2"),
    ]))

    expect run_command("in out.fits --saturation 122 --black 40") == CommandResult {
      stdout: "1 s, 3 frames, 3 darks: 1 pixel\n1/4 s, 3 frames, 0 darks: 2 pixels\n"
        + "marked: 0 pixels\n",
    }

    expect_stored([30_720, 20_480, 12_800], [1, 1, 1])
  })
}

test "flats even out the response, and a weak one makes its position bad" with scenarios {
  with_tool(() => {
    write_folder(from_rows([
      ("a.pgm,1,0,0,light", `HC"$(`),
      ("b.pgm,1,0,0,light", "ID#$("),
      ("c.pgm,1,0,0,light", "JE$$("),
      ("f1.pgm,1/100,0,0,flat", "of&%!"),
      ("f2.pgm,1/100,0,0,flat", "qh&%!"),
      ("f3.pgm,1/100,0,0,flat", "zq&%!"),
    ]))

    expect run_command("in out.fits --saturation 255 --black 33") == CommandResult {
      stdout: "1 s, 3 frames, 0 darks: 3 pixels\n"
        + "flats, 1/100 s, 3 frames, 0 darks: 2 bad positions\nmarked: 2 pixels\n",
    }

    expect_stored([5120, 5048, 4096, none, none], [1, 1, 1, 0, 0])
    expect_totals(0, 3)
  })
}

test "flats have their own darks, and --min-frames doesn't apply to a set" with scenarios {
  with_tool(() => {
    write_folder(from_rows([
      ("f.pgm,2,,,flat", "xPF"),
      ("fd.pgm,2,,,dark", "<2F"),
      ("a.pgm,1/2,0,0,light", "1<Z"),
      ("b.pgm,1/2,0,0,light", "2=Z"),
      ("d.pgm,0.5,0,0,dark", "222"),
    ]))

    expect run_command("in out.fits --saturation 255 --black 33 --trim 0 --min-frames 2")
      == CommandResult {
        stdout: "1/2 s, 2 frames, 1 dark: 2 pixels\n"
          + "flats, 2 s, 1 frame, 1 dark: 1 bad position\nmarked: 1 pixel\n",
      }

    expect_stored([-96, 4032, none], [2, 2, 0])
    expect_totals(2, 1)
  })
}

test "one set of darks serves a burst and flats of the same time" with scenarios {
  with_tool(() => {
    write_folder(from_rows([
      ("a.pgm,1,0,0,light", "FF"),
      ("d.pgm,1,,,dark", "(("),
      ("f.pgm,1,,,flat", "dF"),
    ]))
    expect run_command(untrimmed) == CommandResult {
      stdout: "1 s, 1 frame, 1 dark: 2 pixels\nflats, 1 s, 1 frame, 1 dark: 0 bad positions\n"
        + "marked: 0 pixels\n",
    }

    expect_stored([45 * 128, 45 * 256], [1, 1])
    expect_totals(1, 1)
  })
}

test "flats that are all saturated mark every pixel" with scenarios {
  with_tool(() => {
    write_folder(from_rows([("a.pgm,1,0,0,light", "22"), ("f.pgm,1/100,,,flat", "zz")]))
    expect run_command(untrimmed) == CommandResult {
      stdout: "1 s, 1 frame, 0 darks: 0 pixels\n"
        + "flats, 1/100 s, 1 frame, 0 darks: 2 bad positions\nmarked: 2 pixels\n",
    }

    expect_stored([none, none], [0, 0])
  })
}

test "a fixed pattern in all the frames of an exposure with darks changes nothing" (seed: u64)
    with scenarios {
  var rng = random.new(seed)
  shape = Shape { width: 1 + rng.below(30), height: 1 + rng.below(6) }
  var shots = random_shots(shape.area(), 1, 4095, edit rng)
  with_tool(() => {
    write_folder(from_shots(shots, shape))
    result = run_command(usual)
    before = output()

    // Each exposure gets its own pattern, which stops short of saturating any usable value.
    for millis in Set.of(shots.filter(shot => shot.kind is :dark).map(shot => shot.millis)) {
      for at in 0..shape.area() {
        values =
          shots.filter_map(shot => if shot.millis == millis { shot.samples[at] } else { none })
        highest = values.filter(value => value < 4000).max() else continue
        added = u16(rng.below(4000 - highest))
        for edit shot in shots {
          if shot.millis == millis { shot.samples[at] = min(shot.samples[at] + added, 4095) }
        }
      }
    }

    write_folder(from_shots(shots, shape))
    expect run_command(usual) == result
    expect output() == before
  })
}

test "a list whose sets can't be used is refused, and OUT stays as it was" with scenarios {
  (lines, message) = each(
    (
      "d1.pgm,1/10,0,0,dark d2.pgm,1/10,0,0,dark d3.pgm,1/10,0,0,dark",
      "it lists darks of 1/10 s, but no lights or flats of that time",
    ),
    (
      "d1.pgm,1,0,0,dark d2.pgm,1,0,0,dark",
      "a set of darks needs 3 frames with --trim 1, but the one of 1 s has 2",
    ),
    (
      "f1.pgm,1/100,0,0,flat f2.pgm,1/125,0,0,flat",
      "the flats have different exposure times, 1/100 s and 1/125 s",
    ),
    ("f.pgm,2,,,flat", "a set of flats needs 3 frames with --trim 1, but the one of 2 s has 1"),
    ("z.pgm,1,0,0,bias", "the kind has to be light, dark or flat, on line 5"),
  )

  lights = ["a.pgm,1,0,0,light", "b.pgm,1,0,0,light", "c.pgm,1,0,0,light"]
  with_tool(() => {
    write_folder(
      from_rows(lights.map(line => (line, "PZ")) + lines.words().map(line => (line, "22")))
    )
    write_file("out.fits", samples.earlier_result())
    expect_refusal("in out.fits --saturation 255", "frames.csv: {message}")
  })
}

fn needs_black(frames: Str) -> Text {
  "frames.csv: it lists darks, but none for the {frames}, so --black has to be given"
}

test "a burst with no darks needs --black if another has some" with scenarios {
  with_tool(() => {
    write_folder(from_rows([
      ("a.pgm,1,0,0,light", "zd"),
      ("b.pgm,1/100,0,0,light", "rA"),
      ("d.pgm,1,,,dark", "@@"),
    ]))
    expect_refusal(untrimmed, needs_black("lights of 1/100 s"))
    for (black, inner, outer) in [(0, 11_400, 36), (64, 5000, 36)] {
      expect run_command("{untrimmed} --black {black}") == CommandResult {
        stdout: "1 s, 1 frame, 1 dark: 1 pixel\n1/100 s, 1 frame, 0 darks: 1 pixel\nmarked: 0 pixels\n",
      }

      expect_stored([inner * 256, outer * 256], [1, 1])
    }
  })
}

test "flats with no darks need --black if a burst has some" with scenarios {
  with_tool(() => {
    write_folder(from_rows([
      ("a.pgm,1,0,0,light", "TJ"),
      ("d.pgm,1,,,dark", "@@"),
      ("f.pgm,1/100,,,flat", "hT"),
    ]))
    expect_refusal(untrimmed, needs_black("flats of 1/100 s"))
  })
}

test "without --black, darks take the sensor's level out of every exposure, or the list is refused" (
  seed: u64,
) with scenarios {
  var rng = random.new(seed)
  shape = Shape { width: 1 + rng.below(12), height: 1 + rng.below(3) }
  var shots = random_shots(shape.area(), 0, 1000, edit rng)
  command = "in out.fits --saturation 4000 --trim 0"
  dark_times = shots.filter(shot => shot.kind is :dark).map(shot => shot.millis)
  lacking = shots.filter(shot => not dark_times.has(shot.millis)).map(shot => {
    time = exposure.Exposure.read("{shot.millis}/1000") else panic("that's a time")
    refusal(needs_black("{shot.kind.name}s of {time.text()} s"))
  })

  with_tool(() => {
    write_folder(from_shots(shots, shape))
    result = run_command(command)
    if not dark_times.is_empty() and not lacking.is_empty() {
      expect lacking.has(result)
      expect read_file_bytes("out.fits") is none
      expect run_command("{command} --black 0").exit_code == 0
      return
    }

    before = output()
    expect result.exit_code == 0 and run_command("{command} --black 0") == result
    expect output() == before
    if dark_times.is_empty() { return }

    level = u16(1 + rng.below(2000))
    for edit shot in shots { shot.samples = shot.samples.map(value => value + level) }
    write_folder(from_shots(shots, shape))
    expect run_command(command) == result and output() == before
  })
}
