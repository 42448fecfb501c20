// Decides which files a run may read and which it may replace (rule 6). Every check is made before
// any stacking, and draft.stet repeats those on the outputs at the last moment.
import file_details
import io
import ./fits
import ./frame_list { Entry }
import ./links
import ./plan { Plan }
import ./preview

// The files that a run saves, by the names that the user gave.
pub data Outputs { out: Path, preview: Path? = none }

pub table Reason | message: Str {
  leads_out      | "it leads out of the folder"
  is_input       | "it's an input, so it can't be the output"
  is_out         | "it's OUT, so it can't be the preview too"
  not_a_result   | "it isn't an earlier result, so it can't be replaced"
  not_a_preview  | "it isn't an earlier preview, so it can't be replaced"
}

pub data Refused { file: Text, reason: Reason }

pub fn refused(path: Path, reason: Reason) -> Refused { Refused { file: path.display(), reason } }

// Reads the folder's list, and passes it to `open_frames` only if the frames are inside the folder
// and the outputs can be replaced. The checks' order decides which fault a user is told of.
pub fn with_vetted_plan<T: Owned, E>(
  folder: Path,
  outputs: Outputs,
  open_frames: fn(Plan) -> T fails E,
) -> T {
  if outputs.preview is some(path) { check_replaceable(path, :preview) }

  list: Path = "{folder}/frames.csv"
  listed = plan.parse(read_inside(folder, list))
  check_not_input(outputs.out, [list])
  frames = paths_inside(folder, listed.entries())
  if outputs.preview is some(path) {
    check_separate(outputs.out, path)

    // An earlier preview is a PGM, so it can be a frame too.
    check_not_input(path, frames)
  }

  {
    check_replaceable(outputs.out, :out)
    open_frames(listed)
  } catch e {
    // No file passes as both OUT and a frame, so a good run is spared this look at every frame.
    // It only finds a better message.
    check_not_input(outputs.out, frames)
    fail e
  }
}

fn read_inside(folder: Path, path: Path) -> Text {
  // A path that leads nowhere is reported as missing, wherever it points.
  _ = io.real_path(path)
  if not io.is_within(path, folder) { fail refused(path, :leads_out) }
  io.read_text(path)
}

fn paths_inside(folder: Path, entries: [Entry]) -> List<Path> {
  var linked = links.Folder(folder)
  entries.map(entry => {
    path = entry.path_in(folder)
    if linked.leads_out(entry.file) { fail refused(path, :leads_out) }
    path
  })
}

fn check_not_input(output: Path, inputs: [Path]) {
  if inputs.any(input => io.is_same_file(output, input)) { fail refused(output, :is_input) }
}

// Fails if both names lead to one file, even one that isn't there yet.
fn check_separate(out: Path, preview_path: Path) {
  first = target_of(preview_path)
  second = target_of(out)
  if io.is_same_file(first, second)
      or (io.is_within(first, second) and io.is_within(second, first)) {
    fail refused(preview_path, :is_out)
  }
}

// Returns the file that a save would replace, which needn't exist.
pub fn target_of(path: Path) -> Path {
  file_details.resolve_link(path) catch e {
    // The library denies any link that it can't follow, even if that's for a missing folder.
    fail if e.reason is :denied and io.stat(path) is none { io.error(path, :missing) } else { e }
  }
}

pub table Role | refusal: Reason {
  out          | :not_a_result
  preview      | :not_a_preview
}

// Whether a file that starts with these bytes was saved in this role.
fn Role.has_saved(self, start: [u8]) -> Bool {
  match self {
    :out => fits.is_result(start)
    :preview => preview.is_preview(start)
  }
}

// Fails unless the file is missing, empty or one that an earlier run saved in this role.
pub fn check_replaceable(path: Path, role: Role) {
  claim never uses files except [files.read]
  claim every contents: List<u8> {
    if succeeds and io.holds(path.display(), contents) {
      io.stat(path) returned none
        or contents.is_empty()
        or (role is :out and fits.is_result(contents))
        or (role is :preview and contents.starts_with("P5\n# Eclipse Frame Stacker preview\n"))
    }
  }

  stat = io.stat(path) else return
  if stat.kind is not :file { fail refused(path, role.refusal) }

  var start = List.filled(fits.record_bytes, u8(0))
  size = io.open(path).read_at(0, edit start)
  if size > 0 and not role.has_saved(start[..size]) { fail refused(path, role.refusal) }
}
