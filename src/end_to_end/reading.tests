// package.stet has to let the program read anything, so this checks what a run does read.
import system { At, Disk, Fs }
import server/scenarios { run_command, write_file }
import ../samples { from_rows }
import ./tool { untrimmed, with_tool, write_folder }

// A place below an open folder isn't named by a path, and can't lead out of that folder.
fn path_of(at: At) -> Text? {
  match at {
    :path(path) | :in_parent(_, path) => path.display()
    :below(_, _) => none
  }
}

test "a run opens only the list, its frames, the outputs and their folders" with scenarios {
  has_preview = each(false, true)
  command = untrimmed + if has_preview { " --preview sent/look.pgm" } else { "" }

  // The library opens a folder by the name . inside it.
  var expected: List<Text> = [
    "in/frames.csv", "in/a.pgm", "in/d.pgm", "in/f.pgm", "./.", "out.fits",
  ]
  if has_preview { expected.append(["sent/.", "sent/look.pgm"]) }
  with_tool(() => {
    write_folder(from_rows([
      ("a.pgm,1,0,0,", "FF"),
      ("d.pgm,1,,,dark", "(("),
      ("f.pgm,1,,,flat", "dF"),
    ]))
    for name in ["in/spare.pgm", "sent/notes.txt", "notes.txt"] { write_file(name, "mine") }

    // The second run has outputs to replace.
    for _ in 0..2 { expect run_command(command).exit_code == 0 }
    opened = Disk.open.calls.filter_map(call => path_of(call.args.at))
      + Fs.read.calls.filter_map(call => path_of(call.args.at))
    expect Set.of(opened) == Set.of(expected)
  })
}
