// Rule 8: what a preview shows.
import server/scenarios { CommandResult, read_file_bytes, run_command, write_file }
import ../pgm { Shape }
import ../samples { from_rows }
import ./tool { three_frames, with_tool, write_folder }

fn expect_preview(
  options: Str,
  summary: Str,
  width: pgm.Side,
  greys: [u8],
  name: Str = "look.pgm",
) {
  expect run_command("in out.fits {options} --preview '{name}'")
    == CommandResult { stdout: summary }
  expect read_file_bytes(name)
    == samples.preview_bytes(Shape { width, height: greys.size / width }, greys)
}

test "a preview is saved, and running again brings it up to date" with scenarios {
  with_tool(() => {
    write_folder(three_frames())
    for (name, values) in [("a", "@ABDdz"), ("b", "@ABDez"), ("c", "@BnEfx")] {
      write_file("in/{name}.pgm", "P5 3 2 255\n{values}")
    }

    expect_preview("--saturation 122 --black 65", "1 s, 3 frames: 5 pixels\nmarked: 1 pixel\n", 3, [
      0, 0, 10, 20, 52, 255,
    ])
    expect_preview(
      "--saturation 122 --black 65 --trim 0",
      "1 s, 3 frames: 6 pixels\nmarked: 0 pixels\n",
      3,
      [0, 4, 40, 21, 52, 58],
    )
  })
}

test "the brightest pixels stop short of the marked ones' grey" with scenarios {
  with_tool(() => {
    write_folder(from_rows([
      ("a.pgm,1,0,0,light", "g~~~~"),
      ("b.pgm,1/1000000,0,0,light", "()TU}"),
    ]))
    expect_preview(
      "--saturation 126 --black 40 --trim 0",
      "1 s, 1 frame: 1 pixel\n1/1000000 s, 1 frame: 4 pixels\nmarked: 0 pixels\n",
      5,
      [60, 199, 253, 254, 254],
    )
  })
}

test "a preview of shifted frames has its top row first, and can go among them" with scenarios {
  with_tool(() => {
    write_file(
      "in/frames.csv",
      "file,exposure,dx,dy,kind\na.pgm,2,0,1,light\nb.pgm,1/4,1,0,light\n",
    )
    write_file("in/a.pgm", "P5 2 3 255\nZZ/z7G")
    write_file("in/b.pgm", "P5 2 3 255\nZ8ZZZ,")
    expect_preview(
      "--saturation 122 --black 40 --trim 0",
      "2 s, 1 frame: 3 pixels\n1/4 s, 1 frame: 1 pixel\nmarked: 2 pixels\n",
      2,
      [30, 255, 40, 50, 50, 255],
      "in/quick look",
    )
  })
}

test "a preview shows the corrected picture" with scenarios {
  with_tool(() => {
    write_folder(from_rows([
      ("a.pgm,1,0,0,light", "<FF"),
      ("b.pgm,1,0,0,light", "=FF"),
      ("c.pgm,1,0,0,dark", "222"),
      ("d.pgm,1/100,0,0,flat", "Fd("),
    ]))
    expect_preview(
      "--saturation 255 --black 40 --trim 0",
      "1 s, 2 frames, 1 dark: 2 pixels\n"
        + "flats, 1/100 s, 1 frame, 0 darks: 1 bad position\nmarked: 1 pixel\n",
      3,
      [40, 40, 255],
    )
  })
}
