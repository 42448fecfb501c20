// Rule 9: every listed frame counts, or the run is refused.
import server/scenarios { CommandResult, run_command, write_file }
import ../samples { from_rows }
import ./tool {
  example, expect_refusal, expect_stored, is_input, untrimmed, usual, with_tool, write_folder,
}

test "a column headed Kind gives the kinds" with scenarios {
  with_tool(() => {
    write_folder(
      from_rows([("a.pgm,1,0,0,light", "d"), ("d.pgm,1,0,0,dark", "(")], "file,exposure,dx,dy,Kind")
    )
    expect run_command(untrimmed)
      == CommandResult { stdout: "1 s, 1 frame, 1 dark: 1 pixel\nmarked: 0 pixels\n" }
    expect_stored([60 * 256], [1])
  })
}

test "a dark in a column headed type is refused" with scenarios {
  with_tool(() => {
    write_folder(
      from_rows([("a.pgm,1,0,0,Light", "d"), ("d.pgm,1,0,0,Dark", "(")], "file,exposure,dx,dy,type")
    )
    expect_refusal(
      untrimmed,
      "frames.csv: it needs a kind column, since a cell says Dark, on line 3",
    )
  })
}

test "ditto marks in a column of notes are refused" with scenarios {
  frames = [
    ("a.pgm,1,0,0,cloud", "("),
    (`b.pgm,1,0,0,"`, "2"),
    (`c.pgm,1,0,0,"`, "<"),
    (`d.pgm,1,0,0,"`, "F"),
    (`e.pgm,1,0,0,"`, "P"),
  ]

  with_tool(() => {
    write_folder(from_rows(frames, "file,exposure,dx,dy,note"))
    expect_refusal(
      "in out.fits --saturation 122",
      "frames.csv: a quote isn't closed, and a cell can't span lines, on line 3",
    )
  })
}

test "a spreadsheet's empty rows are blank lines" with scenarios {
  rows = [
    (`./a.pgm,1,0,0,"cloud, thin"`, "("),
    (",,,,", ""),
    ("./long/./b.pgm,1,0,0,dark sky", "2"),
    (" , , ", ""),
    ("c.pgm,1,0,0,", "Z"),
    (",,,,", ""),
  ]

  with_tool(() => {
    write_folder(from_rows(rows, ",,,,\nFile,Exposure,DX,DY,Note"))
    expect run_command("in out.fits --saturation 122")
      == CommandResult { stdout: "1 s, 3 frames: 1 pixel\nmarked: 0 pixels\n" }
    expect_stored([50 * 256], [1])
  })
}

test "./ in a frame's name changes nothing" with scenarios {
  with_tool(() => {
    write_folder(
      from_rows(
        [("./a.pgm,1,0,0", "("), ("./long/./b.pgm,1,0,0", "2"), ("c.pgm,1,0,0", "Z")],
        "file,exposure,dx,dy",
      )
    )
    expect run_command("in out.fits --saturation 122")
      == CommandResult { stdout: "1 s, 3 frames: 1 pixel\nmarked: 0 pixels\n" }
    expect_stored([50 * 256], [1])
  })
}

test "a.pgm and ./a.pgm are one frame that's listed twice" with scenarios {
  with_tool(() => {
    write_folder(
      from_rows(
        [("a.pgm,1,0,0", "("), ("b.pgm,1,0,0", "2"), ("./a.pgm,1,0,0", "(")],
        "file,exposure,dx,dy",
      )
    )
    expect_refusal("in out.fits --saturation 122", "frames.csv: ./a.pgm is listed twice, on line 4")
  })
}

test "frames that can't be combined are refused" with scenarios {
  with_tool(() => {
    expect_refusal(usual, "frames.csv: it lists no frames")
    write_folder(example())
    expect_refusal(
      "in out.fits --saturation 4096",
      "in/0.pgm: its values stop at 4095, which is below --saturation",
    )

    first = "but in/0.pgm is 4x1 with values up to 4095"
    write_file("in/5.pgm", "P5 2 2 4095\n12345678")
    expect_refusal(usual, "in/5.pgm: it's 2x2 with values up to 4095, {first}")
    write_file("in/5.pgm", "P5 4 1 9000\n12345678")
    expect_refusal(usual, "in/5.pgm: it's 4x1 with values up to 9000, {first}")
    write_file("in/frames.csv", "file,exposure,dx,dy\nlost.pgm,1,0,0\n")
    expect_refusal(usual, "in/lost.pgm: no such file or folder")
    write_file("in/frames.csv", "file,exposure,dx,dy\n../a.pgm,1,0,0\n")
    expect_refusal(
      usual,
      `frames.csv: "../a.pgm" isn't a path inside the folder, such as a.pgm or long/a.pgm`,
    )
  })
}

test "a shorter exposure's frame of another size is refused, and so is too high a level"
    with scenarios {
  with_tool(() => {
    write_folder(from_rows([("a.pgm,1,0,0,", "dd"), ("b.pgm,1/10,0,0,", "(((")]))
    expect_refusal(
      untrimmed,
      "in/b.pgm: it's 3x1 with values up to 255, but in/a.pgm is 2x1 with values up to 255",
    )

    write_folder(from_rows([("a.pgm,1,0,0,", "dd")]))
    expect_refusal(
      "in out.fits --saturation 256 --trim 0",
      "in/a.pgm: its values stop at 255, which is below --saturation",
    )
  })
}

test "a set's files are checked as a light's are" with scenarios {
  kind = each("dark", "flat")
  command = "in out.fits --saturation 255 --trim 0"
  with_tool(() => {
    write_folder(from_rows([("a.pgm,1,0,0,", "PZ"), ("s.pgm,1,,,{kind}", "222")]))
    expect_refusal(
      command,
      "in/s.pgm: it's 3x1 with values up to 255, but in/a.pgm is 2x1 with values up to 255",
    )

    write_file("in/s.pgm", "P5 2 1 255\n222")
    expect_refusal(command, "in/s.pgm: it has 14 bytes, but its header calls for 13")
    write_file("in/s.pgm", "P5 2 1 255\n22")
    expect_refusal(command.replace("out.fits", "in/s.pgm"), "in/s.pgm: {is_input}")
  })
}
