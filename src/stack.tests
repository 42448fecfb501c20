import file_details
import system { FakeDisk }
import ./plan

with Fs, Disk, FileInfo, FileControl = FakeDisk.new()

test "a frame that's listed again under another name is refused" {
  Disk.ignores_case = true
  io.make_folders("in")
  for name in ["a", "b"] { io.save("in/{name}.pgm", "P5 1 1 255\nA") }
  file_details.make_symlink("a.pgm", "in/soft.pgm")
  file_details.make_hard_link("in/a.pgm", "in/hard.pgm")
  file_details.make_symlink(".", "in/here")

  alias = each("soft.pgm", "hard.pgm", "here/a.pgm", "A.PGM")
  list = "file,exposure,dx,dy\na.pgm,2,0,0\nb.pgm,2,0,0\n{alias},{each(2, 1)},0,0"
  rules = Rules { saturation: 255, trim: 1, min_frames: 1 }
  expect open("in", plan.parse(list), rules, 0) fails frame.Invalid {
    file: "in/{alias}",
    message: "it's the same file as in/a.pgm",
  }
}

fn light_and_set(name: Str, kind: Str) -> Stack {
  list = "file,exposure,dx,dy,kind\na.pgm,2,0,0,\n{name},2,,,{kind}"
  open("in", plan.parse(list), Rules { saturation: 255, trim: 0, min_frames: 1 }, 0)
}

test "a light can't be in a set under another name" {
  io.make_folders("in")
  io.save("in/a.pgm", "P5 1 1 255\nA")
  file_details.make_hard_link("in/a.pgm", "in/hard.pgm")
  expect light_and_set("hard.pgm", each("dark", "flat")) fails frame.Invalid {
    file: "in/hard.pgm",
    message: "it's the same file as in/a.pgm",
  }
}
