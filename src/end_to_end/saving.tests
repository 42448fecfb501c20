// Rule 6: what's left when a disk fails, a run is killed, or others write meanwhile.
import io
import sim
import server/scenarios {
  CommandResult, check_all_or_nothing, read_file_bytes, run_command, write_file,
}
import ../other_run
import ../pgm { Shape }
import ../samples
import ./tool {
  example, files_on_disk, not_a_result, output, previewed, refusal, three_frames, usual, with_tool,
  write_folder,
}

test "whatever fails, the output is the old one or the whole new one" with scenarios {
  with_tool(() => {
    write_folder(example())
    write_file("out.fits", samples.earlier_result())
    check_all_or_nothing(usual)
  })
}

test "two runs at once can replace each other's result" with scenarios {
  with_tool(() => {
    write_folder(three_frames())
    scenarios.check_concurrent("in out.fits --saturation 255", "in out.fits --saturation 122")
  })
}

fn saved_pair() -> (List<u8>?, List<u8>?) {
  (read_file_bytes("out.fits"), read_file_bytes("look.pgm"))
}

fn write_earlier_pair() {
  write_file("out.fits", samples.earlier_result())
  write_file("look.pgm", samples.earlier_preview())
}

fn is_matching_pair() -> Bool {
  if output() == samples.earlier_result().bytes {
    return saved_pair().1 == samples.earlier_preview()
  }

  saved_pair().1 == samples.preview_of(output(), Shape { width: 2, height: 1 })
}

// Runs the command once for each of its file operations, and pauses it there for `meanwhile`, which
// is given the paused process. Returns what `judge` makes of each run.
fn at_each_file_operation<M, T: Owned>(
  command: Str,
  prepare: fn(),
  meanwhile: concurrent fn(Int) -> M,
  judge: fn(CommandResult, M) -> T,
) -> List<T> {
  var verdicts = List<T>()
  loop {
    prepare()
    (result, some(found)) = sim.pause_at_file_operation(
      verdicts.size + 1,
      1m,
      () => run_command(command),
      meanwhile,
    ) else return verdicts
    verdicts.push(judge(result, found))
  }
}

// What became of a file that another program wrote during a run.
type Fate = kept | lost | came_after_the_save

// The system can't check a file and replace it in one step, so it's lost at the last few operations
// before the save, and no others.
fn expect_lost_only_at_the_last(unguarded: Size, fates: [Fate]) {
  saved_at = fates.find(:came_after_the_save) else panic("a run goes on after its rename")
  expect fates[..saved_at]
    == List.filled(saved_at - unguarded, Fate.kept) + List.filled(unguarded, Fate.lost)
}

test "a file that's put at OUT before the last look is kept" with scenarios {
  before = each(none, some(samples.earlier_result().into_bytes()))
  with_tool(() => {
    write_folder(three_frames())
    fates = at_each_file_operation(
      "in out.fits --saturation 255",
      prepare: () => {
        scenarios.remove_file("out.fits")
        if before is some(result) { write_file("out.fits", result) }
      },
      meanwhile: _ => {
        is_saved = read_file_bytes("out.fits") != before
        write_file("out.fits", "a camera's file")
        is_saved
      },
      judge: (result, was_saved) => {
        if was_saved { return Fate.came_after_the_save }
        if output() != "a camera's file".bytes { return :lost }
        expect result == refusal("out.fits: {not_a_result}") and files_on_disk() == 5
        :kept
      },
    )

    // After the last look, the file is closed if there was one, and the library's commit takes four
    // operations to rename the draft.
    expect_lost_only_at_the_last(Int(before is not none) + 4, fates)
  })
}

test "a file that's put at either name before the last looks is kept, and so is the other"
    with scenarios {
  name = each("out.fits", "look.pgm")
  with_tool(() => {
    write_folder(three_frames())
    write_earlier_pair()
    before = saved_pair()
    fates = at_each_file_operation(
      "{previewed} look.pgm",
      prepare: write_earlier_pair,
      meanwhile: _ => {
        if saved_pair() != before { return none }
        write_file(name, "a camera's file")
        some(saved_pair())
      },
      judge: (result, written) => {
        arrived = written else return Fate.came_after_the_save
        if saved_pair() != arrived { return :lost }
        expect result.exit_code == 1 and result.stderr.contains(name) and files_on_disk() == 6
        :kept
      },
    )

    // After its last look a file is closed, and the first rename takes three operations. The
    // preview's check comes after OUT's.
    expect_lost_only_at_the_last(if name == "out.fits" { 7 } else { 4 }, fates)
  })
}

test "a kill or another run can part the two files only between their renames" with scenarios {
  is_killed = each(true, false)
  with_tool(() => {
    write_folder(three_frames())
    were_parted = at_each_file_operation(
      "{previewed} look.pgm",
      prepare: write_earlier_pair,
      meanwhile: paused => {
        if is_killed {
          sim.kill(paused)
        } else {
          expect run_command("{previewed} look.pgm --black 60").exit_code == 0
        }
      },
      judge: (result, _) => {
        expect is_killed or result.exit_code == 0
        is_parted = not is_matching_pair()
        expect run_command("{previewed} look.pgm").exit_code == 0
        expect is_matching_pair() and files_on_disk() == 6
        is_parted
      },
    )

    // These run from the first rename to the second, and include the two of `draft.is_at`.
    first = were_parted.find(true) else panic("there are two renames")
    expect were_parted[first..first + 5] == [true; 5] and not were_parted[first + 5..].has(true)
  })
}

fn start_three_runs() -> List<other_run.Run> { List.filled_by(3, _ => other_run.start("out.fits")) }

test "runs that start while another removes leftovers keep their files" with scenarios {
  with_tool(() => {
    write_folder(three_frames())
    runs = at_each_file_operation(
      "in out.fits --saturation 255",
      // These are dropped at once, so the runs that start later can take their names.
      prepare: () => { _ = start_three_runs() },
      meanwhile: _ => start_three_runs(),
      judge: (result, started) => {
        expect result.exit_code == 0
        expect io.list_names(".").filter(name => name.starts_with("."))
          == started.map(other => other.path).sorted()
      },
    )

    expect not runs.is_empty() and files_on_disk() == 5
  })
}
