// Rule 6: which files a run may replace.
import random
import server/scenarios { CommandResult, read_file_bytes, run_command, write_file }
import ../pgm { Shape }
import ../samples { from_rows }
import ./tool {
  example, expect_refusal, is_input, not_a_preview, not_a_result, output, previewed, three_frames,
  with_tool, write_folder,
}

test "the output can't replace an input" with scenarios {
  input = each("in/6.pgm", "in/frames.csv")
  with_tool(() => {
    write_folder(example())
    expect_refusal("in {input} --saturation 4000", "{input}: {is_input}")
  })
}

test "the output can't replace a frame that isn't listed" with scenarios {
  with_tool(() => {
    write_folder(example())
    write_file("in/spare.pgm", "P5 1 1 255\nA")
    expect_refusal("in in/spare.pgm --saturation 4000", "in/spare.pgm: {not_a_result}")
  })
}

test "a run leaves every frame as it was, whichever file it's told to replace" (seed: u64)
    with scenarios {
  var rng = random.new(seed)
  others = ["in/spare.pgm", "in/rejected/a.PGM", "2024/a.pgm", "misnamed.fits"]
  frames = example().keys().map(name => "in/{name}") + others.map(name => Text(name))
  with_tool(() => {
    write_folder(example())

    // These have any shape, and most are damaged, but they may be all that's left of a frame.
    for name in others {
      gap = [" ", "\n", "\r\n", "\t", "#{"x".repeat(rng.below(600))}\n"][rng.below(5)]
      header = "P5{gap}{rng.below(4)} {rng.below(4)} {rng.below(70_000)}\n"
      write_file(name, (header + "x".repeat(rng.below(20))).first_bytes(2 + rng.below(700)))
    }

    before = frames.map(name => read_file_bytes(name))
    for out in frames {
      expect run_command("in {out} --saturation 4000").exit_code == 1
    }

    // A result can still go among the frames, and be replaced there.
    for _ in 0..2 {
      expect run_command("in in/out.fits --saturation 4000").exit_code == 0
    }

    expect frames.map(name => read_file_bytes(name)) == before
  })
}

test "the output can't replace a camera's file, notes or another folder's list" with scenarios {
  camera_fits = samples.fits_header([
    "SIMPLE  =                    T",
    "BITPIX  =                    8",
    "NAXIS   =                    2",
    "NAXIS1  =                   60",
    "NAXIS2  =                   48",
    "SATLEVEL=                  255",
    "COMMENT stack this with MINFRAME= 3",
    "END",
  ])

  (out, contents) = each(
    ("in/IMG_0412.CR2", "II*" + "raw ".repeat(800)),
    ("light_001.fits", camera_fits + "A".repeat(2880)),
    ("notes.txt", Text("SIMPLE  = T\nSATLEVEL= 255\nMINFRAME= 1\n")),
    ("2024/frames.csv", Text("file,exposure,dx,dy\na.pgm,1,0,0\n")),
  )

  with_tool(() => {
    write_folder(three_frames())
    write_file(out, contents)
    expect_refusal("in {out} --saturation 255", "{out}: {not_a_result}")
  })
}

test "the output replaces an empty file, and then another folder's result" with scenarios {
  with_tool(() => {
    rows = [
      ("a.pgm,1,0,0", "ABC"),
      ("b.pgm,1,0,0", "DEF"),
      ("c.pgm,1,0,0", "GHz"),
      ("d.pgm,1,0,0", "JKz"),
    ]
    write_folder(from_rows(rows, "file,exposure,dx,dy"), "2024")
    write_file("empty", "")
    expect run_command("2024 empty --saturation 122")
      == CommandResult { stdout: "1 s, 4 frames: 2 pixels\nmarked: 1 pixel\n" }

    write_folder(three_frames())
    for out in ["empty", "out.fits"] {
      expect run_command("in {out} --saturation 122 --trim 0")
        == CommandResult { stdout: "1 s, 3 frames: 2 pixels\nmarked: 0 pixels\n" }
    }

    expect read_file_bytes("empty") == output()
  })
}

// The cards of a result that another program has edited, moving some and adding its own.
fn edited_cards(edit rng: random.Rng) -> List<Text> {
  others = ["OBJECT  = 'Sun'", "HISTORY SATLEVEL= 9", "COMMENT MINFRAME= 3", "ENDTIME = 5", ""]
  var cards = List.filled_by(rng.below(34), _ => Text(others[rng.below(others.size)]))
  cards.append(["SATLEVEL= 255", "MINFRAME=                    1 / fewest values"])
  rng.shuffle(edit cards)
  cards.insert(0, "SIMPLE  =                    T")

  // A longer header ends in a later record.
  if cards.size < 36 { cards.push("END") }
  cards
}

// Each of these lacks just one of the things that make a result.
fn near_misses(cards: [Text], edit rng: random.Rng) -> List<List<u8>> {
  header = samples.fits_header(cards)
  var misses: List<Text> = [
    header.first_bytes(1 + rng.below(2879)),
    header.first_bytes(2879),
    header[80..160] + header[..80] + header[160..],
    // A shift of 72 would make a real card of a comment's text, so that one is changed.
    header[..80]
      + " ".repeat(1 + rng.below(79))
      + header[80..].replace("SATLEVEL= 9", "was cropped"),
  ]

  for key in ["SIMPLE  ", "SATLEVEL", "MINFRAME"] {
    at = cards.find_where(card => card.starts_with(key)) else panic("a result has that card")
    for other in ["", "COMMENT {key}= 1", "{key}S= 1", "{key} was 1", "{key.lower_ascii()}= 1"] {
      misses.push(samples.fits_header(cards[..at] + [other] + cards[at + 1..]))
    }

    misses.push(samples.fits_header(cards[..at] + ["END"] + cards[at..]))
  }

  var binary = copy header.bytes
  binary[rng.below(2880)] = [u8(0), '\n', 31, 127, 255][rng.below(5)]
  misses.map(text => copy text.bytes) + [binary]
}

test "a file is replaced just if it's an earlier result, whatever its name" (seed: u64)
    with scenarios {
  var rng = random.new(seed)
  out = ["out.fits", "in/IMG_0412.CR2", "in/spare.pgm", "2024/frames.csv"][rng.below(4)]
  cards = edited_cards(edit rng)
  with_tool(() => {
    write_folder(three_frames())
    for contents in near_misses(cards, edit rng) {
      write_file(out, contents)
      expect_refusal("in {out} --saturation 255", "{out}: {not_a_result}")
    }

    pixels = List.filled_by(rng.below(100), _ => u8(rng.below(256)))
    write_file(out, concat([samples.fits_header(cards), pixels]))
    for name in [out, "new.fits"] {
      expect run_command("in {name} --saturation 255").exit_code == 0
    }

    expect read_file_bytes(out) == read_file_bytes("new.fits")
  })
}

test "a preview replaces only an empty file or an earlier preview" with scenarios {
  with_tool(() => {
    write_folder(three_frames())
    write_file("in/spare.pgm", "P5\n# my camera\n2 1\n255\nAB")
    write_file("notes.txt", "# Eclipse Frame Stacker preview\n")
    write_file("best.fits", samples.earlier_result())
    for name in ["in/a.pgm", "in/frames.csv", "in/spare.pgm", "notes.txt", "best.fits"] {
      expect_refusal("{previewed} {name}", "{name}: {not_a_preview}")
    }

    for contents in [List<u8>(), samples.earlier_preview()] {
      write_file("notes.txt", contents)
      expect run_command("{previewed} notes.txt").exit_code == 0
      expect read_file_bytes("notes.txt")
        == samples.preview_of(output(), Shape { width: 2, height: 1 })
    }

    expect_refusal("in notes.txt --saturation 255", "notes.txt: {not_a_result}")
  })
}

test "an earlier preview that's listed as a frame isn't replaced" with scenarios {
  kind = each("light", "dark", "flat")
  name = each("in/look.pgm", "in/../in/look.pgm")
  with_tool(() => {
    write_folder(from_rows([("a.pgm,1,0,0,", "PZ"), ("look.pgm,1,0,0,{kind}", "")]))
    write_file("in/look.pgm", samples.earlier_preview())
    expect_refusal("{previewed} {name} --trim 0", "{name}: {is_input}")
  })
}

test "a preview that has nowhere to go is named, and OUT isn't saved" with scenarios {
  (name, message) = each(
    ("out.fits", "it's OUT, so it can't be the preview too"),
    ("./out.fits", "it's OUT, so it can't be the preview too"),
    ("in/../out.fits", "it's OUT, so it can't be the preview too"),
    ("lost/look.pgm", "no such file or folder"),
    ("in", not_a_preview),
  )

  with_tool(() => {
    write_folder(three_frames())
    expect_refusal("{previewed} {name}", "{name}: {message}")
  })
}
