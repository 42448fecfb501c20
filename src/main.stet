// stacker FOLDER OUT --saturation LEVEL
import cli
import cores
import file_changes
import io
import system { Fs }
import ./average { MinFrames, Rules, Saturation }
import ./calibration { FrameSet }
import ./draft { Draft }
import ./exposure { Exposure }
import ./frame
import ./frame_list
import ./group { Group }
import ./leftovers
import ./network { InputCount }
import ./output
import ./protect { Outputs, check_replaceable }
import ./stack { Stack }

// Combines bursts of eclipse frames into one picture, with a map of how many frames each pixel
// used.
data Options {
  folder: cli.File,  // holds the PGM frames and frames.csv, with columns file,exposure,dx,dy[,kind]
  out: cli.File,  // the FITS file to write
  saturation: Saturation,  // discard values from this one up
  // the value of a pixel that got no light
  // (0 by default, but required if only some exposures have darks)
  black: u16?,
  trim: InputCount = 1,  // drop this many of a pixel's values at each end
  min_frames: MinFrames = 1,  // use an exposure only where this many values are left
  preview: cli.File?,  // also save the picture as an 8-bit grey PGM, on a fixed logarithmic scale
} where (black else 0) < saturation, "--black has to be below --saturation"

Options is cli.Cli {
  folder as "FOLDER"
  out as "OUT"
  saturation as "--saturation LEVEL"
  black as "--black LEVEL"
  preview as "--preview FILE"
}

// The output is only replaced once all of it has been written, and files are changed only by way of
// its draft.
claim before file_changes.PendingFile.commit { output.write returned _ }

claim before file_changes.PendingFile.commit_unsynced { output.write returned _ }

claim never uses files except [
  files.read,
  draft.save_one,
  draft.save_both,
  Draft.reserve,
  Draft.write_at,
  Draft.sync,
]

// package.stet can't limit what's read, so just these list a folder or read a file's bytes.
claim never uses Fs.list except [leftovers.remove]

claim never uses Fs.read except [
  protect.read_inside,
  check_replaceable,
  frame.open,
  frame.Frame.read_fully,
  draft.put_back,
]

// Rule 6. The output is checked before any stacking, and again after it.
claim before calibration.calibrate { check_replaceable(role: :out) returned _ }
claim before output.write { check_replaceable(role: :out) returned _ }
claim before draft.save_both(_, path, _) { check_replaceable(path, :preview) returned _ }

claim before file_changes.PendingFile.commit {
  after output.write returned _ { check_replaceable(role: :out) returned _ }
}

claim before file_changes.PendingFile.commit_unsynced {
  after output.write returned _ { check_replaceable(role: :out) returned _ }
}

claim before file_changes.PendingFile.commit_unsynced {
  after output.write returned _ { check_replaceable(role: :preview) returned _ }
}

fn Options.rules(self) -> Rules {
  Rules { saturation: @saturation, trim: @trim, min_frames: @min_frames }
}

fn run(options: Options) {
  claim before io.read_text(file, _) { io.is_within(file, options.folder.path()) returned true }

  folder = options.folder.path()
  outputs = Outputs { out: options.out.path(), preview: options.preview?.path() }
  frames = protect.with_vetted_plan(folder, outputs, listed => {
    stack.open(folder, listed, options.rules(), options.black)
  })

  var given = List<Int>()
  draft.save(outputs, drafts => {
    given = output.write(frames, drafts, frames.divide(cores.count()))
  })

  print_summary(frames, given)
}

fn print_summary(frames: Stack, given: [Int]) {
  for at, burst in frames.bursts {
    needed = burst.lights.recipe.rules.frames_needed()
    note = if burst.lights.frames.size < needed { " (a burst needs {needed} frames)" } else { "" }
    Console.print(
      "{describe(burst.exposure, burst.lights, frames.sets)}: {pixels(given[at])}{note}"
    )
  }

  if calibration.flats_of(frames.sets) is some(flats) {
    bad = frames.bad_positions.with_noun("bad position", "bad positions")
    Console.print("flats, {describe(flats.exposure, flats.group, frames.sets)}: {bad}")
  }

  Console.print("marked: {pixels(frames.shape.area() - given.sum())}")
}

fn describe(time: Exposure, described: Group, sets: [FrameSet]) -> Text {
  text = "{time.text()} s, {described.frames.size.with_noun("frame", "frames")}"
  if sets.is_empty() { return text }
  darks = calibration.darks_of(sets, time)?.group.frames.size else 0
  "{text}, {darks.with_noun("dark", "darks")}"
}

fn pixels(count: Int) -> Text { count.with_noun("pixel", "pixels") }

pub fn main() -> u8 {
  options = cli.read<Options>("stacker") catch e { return cli.report(e) }
  run(options) catch e {
    message = match e {
      io.Error(error) => error.unquoted()
      frame_list.Invalid(invalid) => "frames.csv: {invalid.message}"
      frame.Invalid(invalid) => "{invalid.file}: {invalid.message}"
      protect.Refused(refused) => "{refused.file}: {refused.reason.message}"
    }

    return io.report(1, "stacker: {system.unquoted_line(message)}")
  }

  0
}
