// The command line, and the order of a run's checks. The other tests of whole runs are in
// end_to_end/.
import server/scenarios { run_command, write_file }
import ./end_to_end/tool { files_on_disk, three_frames, with_tool, write_folder }

test "a wrong command line exits with 2" with scenarios {
  options = each("", "--saturation 0", "--saturation 9 --black 9", "--saturation 9 --min-frames 0")
  with_tool(() => { expect run_command("in out.fits {options}").exit_code == 2 })
}

test "--preview needs a name, as --help says" with scenarios {
  name = each("", "''", "--trim=0")
  with_tool(() => {
    write_folder(three_frames())
    result = run_command("in out.fits --saturation 122 --preview {name}")
    expect result.exit_code == 2 and result.stdout == "" and result.stderr.contains("--preview")
    expect files_on_disk() == 4
    expect run_command("--help").stdout.contains("--preview FILE")
  })
}

test "of two faults, a run reports the one that it looks for first" with scenarios {
  (lines, files, start) = each(
    ("a.pgm,0,0,0,", "out.fits --preview notes.txt", "notes.txt: it isn't an earlier preview"),
    ("a.pgm,1,0,0, d.pgm,2,,,dark", "in/frames.csv", "frames.csv: it lists darks of 2 s"),
    ("../a.pgm,1,0,0,", "in/frames.csv", "in/frames.csv: it's an input"),
    ("../a.pgm,1,0,0,", "out.fits --preview out.fits", `frames.csv: "../a.pgm" isn't a path`),
    ("empty,1,0,0,", "in/empty --preview in/empty", "in/empty: it's OUT"),
    ("empty,1,0,0,", "notes.txt --preview in/empty", "in/empty: it's an input"),
    ("empty,1,0,0, b.pgm,2,0,0, d.pgm,2,,,dark", "in/empty", "in/empty: it's an input"),
    ("a.pgm,1,0,0, b.pgm,2,0,0, d.pgm,2,,,dark", "notes.txt", "notes.txt: it isn't an earlier"),
    ("a.pgm,1,0,0, b.pgm,2,0,0, d.pgm,2,,,dark", "out.fits", "frames.csv: it lists darks, but"),
    ("a.pgm,1,0,0, d.pgm,1,,,dark", "out.fits", "frames.csv: a set of darks needs 3 frames"),
  )

  // Every frame is missing or empty, which is found last.
  with_tool(() => {
    write_file("in/frames.csv", "file,exposure,dx,dy,kind\n" + lines.replace(" ", "\n"))
    write_file("in/empty", "")
    write_file("notes.txt", "mine")
    result = run_command("in {files} --saturation 122")
    expect result.exit_code == 1 and result.stderr.starts_with("stacker: {start}")
  })
}
