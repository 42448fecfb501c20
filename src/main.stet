// stacker FOLDER OUT --saturation LEVEL
import cli
import cores
import file_changes
import io
import system
import ./average { MinFrames, Rules, Saturation }
import ./burst { Burst }
import ./calibration
import ./draft { Draft }
import ./frame
import ./links
import ./network { InputCount }
import ./plan
import ./stack { Stack }

// Combines bursts of eclipse frames into one picture, with a map of how many frames each pixel
// used.
data Options {
  folder: cli.File,  // holds the PGM frames and frames.csv, with columns file,exposure,dx,dy[,kind]
  out: cli.File,  // the FITS file to write
  saturation: Saturation,  // discard values from this one up
  // the value of a pixel that got no light
  // (0 by default, but required if only some exposures have darks)
  black: u16?,
  trim: InputCount = 1,  // drop this many of a pixel's values at each end
  min_frames: MinFrames = 1,  // use an exposure only where this many values are left
  preview: cli.File?,  // also save the picture as an 8-bit grey PGM, on a fixed logarithmic scale
} where (black else 0) < saturation, "--black has to be below --saturation"

Options is cli.Cli {
  folder as "FOLDER"
  out as "OUT"
  saturation as "--saturation LEVEL"
  black as "--black LEVEL"
  preview as "--preview FILE"
}

// The output is only replaced once all of it has been written, and files are changed only by way of
// its draft.
claim before file_changes.PendingFile.commit { Stack.write returned _ }

claim before file_changes.PendingFile.commit_unsynced { Stack.write returned _ }

claim never uses files except [
  files.read,
  draft.save,
  draft.save_both,
  Draft.reserve,
  Draft.write_at,
  Draft.sync,
]

// Rule 6. The output is checked before any stacking, and again after it.
claim before calibration.calibrate { draft.check_replaceable returned _ }
claim before Stack.write { draft.check_replaceable returned _ }
claim before draft.save_both(_, path, _) { draft.check_preview_replaceable(path) returned _ }

claim before file_changes.PendingFile.commit {
  after Stack.write returned _ { draft.check_replaceable returned _ }
}

claim before file_changes.PendingFile.commit_unsynced {
  after Stack.write returned _ { draft.check_replaceable returned _ }
}

claim before file_changes.PendingFile.commit_unsynced {
  after Stack.write returned _ { draft.check_preview_replaceable returned _ }
}

fn run(options: Options) {
  claim before io.read_text(file, _) { io.is_within(file, options.folder.path()) returned true }

  folder = options.folder.path()
  out = options.out.path()
  preview = options.preview?.path()
  if preview is some(path) { draft.check_preview_replaceable(path) }

  list: Path = "{folder}/frames.csv"
  check_within(list, folder)
  listed = plan.parse(io.read_text(list))
  check_not_input(out, list)
  entries = (listed.bursts + listed.sets).flat_map(burst => burst.entries)
  var linked = links.Folder(folder)
  for entry in entries {
    path = entry.path_in(folder)
    if linked.leads_out(entry.file) { fail leads_out(path) }
  }

  if preview is some(path) {
    draft.check_separate(out, path)

    // An earlier preview is a PGM, so it can be a frame too.
    for entry in entries { check_not_input(path, entry.path_in(folder)) }
  }

  rules = Rules {
    saturation: options.saturation,
    trim: options.trim,
    min_frames: options.min_frames,
  }

  frames = {
    draft.check_replaceable(out)
    stack.open(folder, listed, rules, listed.black_level(options.black))
  } catch e {
    // No file passes as both the output and a frame, so this only looks for a better message.
    for entry in entries { check_not_input(out, entry.path_in(folder)) }
    fail e
  }

  var given = List<Int>()
  division = frames.divide(cores.count())
  if preview is some(path) {
    draft.save_both(out, path, (file, greys) => { given = frames.write(file, division, greys) })
  } else {
    draft.save(out, file => { given = frames.write(file, division) })
  }

  print_summary(frames, given)
}

fn check_within(path: Path, folder: Path) {
  // A path that leads nowhere is reported as missing, wherever it points.
  _ = io.real_path(path)
  if not io.is_within(path, folder) { fail leads_out(path) }
}

fn leads_out(path: Path) -> frame.Invalid {
  frame.Invalid { file: path.display(), message: "it leads out of the folder" }
}

fn check_not_input(out: Path, input: Path) {
  if io.is_same_file(out, input) {
    fail frame.Invalid { file: out.display(), message: "it's an input, so it can't be the output" }
  }
}

fn print_summary(frames: Stack, given: [Int]) {
  for at, burst in frames.bursts {
    needed = burst.recipe.rules.frames_needed()
    note = if burst.frames.size < needed { " (a burst needs {needed} frames)" } else { "" }
    Console.print("{describe(burst, frames.sets)}: {pixels(given[at])}{note}")
  }

  if calibration.flats_of(frames.sets) is some(flats) {
    bad = frames.bad_positions.with_noun("bad position", "bad positions")
    Console.print("flats, {describe(flats, frames.sets)}: {bad}")
  }

  Console.print("marked: {pixels(frames.shape.area() - given.sum())}")
}

fn describe(shot: Burst, sets: [Burst]) -> Text {
  text = "{shot.exposure.text()} s, {shot.frames.size.with_noun("frame", "frames")}"
  if sets.is_empty() { return text }
  darks = calibration.darks_of(sets, shot.exposure)?.frames.size else 0
  "{text}, {darks.with_noun("dark", "darks")}"
}

fn pixels(count: Int) -> Text { count.with_noun("pixel", "pixels") }

fn main() -> u8 {
  options = cli.read<Options>("stacker") catch e { return cli.report(e) }
  run(options) catch e {
    message = match e {
      io.Error(error) => error.unquoted()
      plan.Invalid(invalid) => "frames.csv: {invalid.message}"
      frame.Invalid(invalid) => "{invalid.file}: {invalid.message}"
      draft.NotAResult(kept) => "{kept.file}: it isn't an earlier result, so it can't be replaced"
      draft.NotAPreview(kept) => "{kept.file}: it isn't an earlier preview, so it can't be replaced"
      draft.SameFile(same) => "{same.file}: it's OUT, so it can't be the preview too"
    }

    return io.report(1, "stacker: {system.unquoted_line(message)}")
  }

  0
}
