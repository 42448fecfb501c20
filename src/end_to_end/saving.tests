// Rule 6: what's left when a disk fails, a run is killed, or others write meanwhile.
import io
import sim
import server/scenarios { check_all_or_nothing, read_file_bytes, run_command, write_file }
import ../other_run
import ../pgm { Shape }
import ../samples
import ./tool {
  example, files_on_disk, not_a_result, output, previewed, refusal, three_frames, usual, with_tool,
  write_folder,
}

test "whatever fails, the output is the old one or the whole new one" with scenarios {
  with_tool(() => {
    write_folder(example())
    write_file("out.fits", samples.earlier_result())
    check_all_or_nothing(usual)
  })
}

test "two runs at once can replace each other's result" with scenarios {
  with_tool(() => {
    write_folder(three_frames())
    scenarios.check_concurrent("in out.fits --saturation 255", "in out.fits --saturation 122")
  })
}

fn saved_pair() -> (List<u8>?, List<u8>?) {
  (read_file_bytes("out.fits"), read_file_bytes("look.pgm"))
}

fn write_earlier_pair() {
  write_file("out.fits", samples.earlier_result())
  write_file("look.pgm", samples.earlier_preview())
}

fn is_matching_pair() -> Bool {
  if output() == samples.earlier_result().bytes {
    return saved_pair().1 == samples.earlier_preview()
  }

  saved_pair().1 == samples.preview_of(output(), Shape { width: 2, height: 1 })
}

test "a file that's put at OUT before the last look is kept" with scenarios {
  has_result = each(false, true)
  with_tool(() => {
    write_folder(three_frames())

    // Another program writes the file before each of the run's file operations in turn.
    var operation = 1, lost_at = List<Int>()
    loop {
      scenarios.remove_file("out.fits")
      if has_result { write_file("out.fits", samples.earlier_result()) }
      before = read_file_bytes("out.fits")
      (result, was_saved) = sim.pause_at_file_operation(
        operation,
        1m,
        () => run_command("in out.fits --saturation 255"),
        _ => {
          is_saved = read_file_bytes("out.fits") != before
          write_file("out.fits", "a camera's file")
          is_saved
        },
      )

      if was_saved != false { break }
      if output() == "a camera's file".bytes {
        expect result == refusal("out.fits: {not_a_result}") and files_on_disk() == 5
      } else {
        lost_at.push(operation)
      }

      operation += 1
    }

    // The system can't check a file and replace it in one step. After the last look, the file is
    // closed if there was one, and the library's commit takes four operations to rename the draft.
    unguarded = Int(has_result) + 4
    expect lost_at == List.filled_by(unguarded, at => operation - unguarded + at)
  })
}

test "a file that's put at either name before the last looks is kept, and so is the other"
    with scenarios {
  name = each("out.fits", "look.pgm")
  with_tool(() => {
    write_folder(three_frames())
    var operation = 1, lost_at = List<Int>()
    loop {
      write_earlier_pair()
      before = saved_pair()
      (result, some(some(arrived))) = sim.pause_at_file_operation(
        operation,
        1m,
        () => run_command("{previewed} look.pgm"),
        _ => {
          if saved_pair() != before { return none }
          write_file(name, "a camera's file")
          some(saved_pair())
        },
      ) else break

      if saved_pair() == arrived {
        expect result.exit_code == 1 and result.stderr.contains(name) and files_on_disk() == 6
      } else {
        lost_at.push(operation)
      }

      operation += 1
    }

    // After its last look a file is closed, and the first rename takes three operations. The
    // preview's check comes after OUT's.
    unguarded = if name == "out.fits" { 7 } else { 4 }
    expect lost_at == List.filled_by(unguarded, at => operation - unguarded + at)
  })
}

test "a kill or another run can part the two files only between their renames" with scenarios {
  is_killed = each(true, false)
  with_tool(() => {
    write_folder(three_frames())
    var operation = 1, parted_at = List<Int>()
    loop {
      write_earlier_pair()
      (result, some(_)) = sim.pause_at_file_operation(
        operation,
        1m,
        () => run_command("{previewed} look.pgm"),
        caller => {
          if is_killed {
            sim.kill(caller)
          } else {
            expect run_command("{previewed} look.pgm --black 60").exit_code == 0
          }
        },
      ) else break

      expect is_killed or result.exit_code == 0
      if not is_matching_pair() { parted_at.push(operation) }
      expect run_command("{previewed} look.pgm").exit_code == 0
      expect is_matching_pair() and files_on_disk() == 6
      operation += 1
    }

    // These run from the first rename to the second, and include the two of `draft.is_at`.
    expect parted_at == List.filled_by(5, at => parted_at[0] + at)
  })
}

test "runs that start while another removes leftovers keep their files" with scenarios {
  with_tool(() => {
    write_folder(three_frames())
    var operation = 1
    loop {
      // These are dropped at once, so the runs that start later can take their names.
      _ = List.filled_by(3, _ => other_run.start("out.fits"))
      (result, some(started)) = sim.pause_at_file_operation(
        operation,
        1m,
        () => run_command("in out.fits --saturation 255"),
        _ => List.filled_by(3, _ => other_run.start("out.fits")),
      ) else break

      expect result.exit_code == 0
      expect io.list_names(".").filter(name => name.starts_with("."))
        == started.map(other => other.path).sorted()
      operation += 1
    }

    expect operation > 1 and files_on_disk() == 5
  })
}
