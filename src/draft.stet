// Saves a file whose parts are written in any order, from any core.
import file_changes { PendingFile, SaveOptions }
import file_details
import io
import system { Disk, FileId, OpenFile }
import tasks
import unix { FileInfo }
import ./fits
import ./preview

// A hidden file that will take the output's place.
pub type Draft { file: FileId, path: Path }

// The files of a result. Each replaces only its own kind.
pub table Part | noun: Str {
  picture      | "result"
  preview      | "preview"
}

pub data NotAResult { file: Text, wanted: Part }

// Fails unless the file is missing, empty or that part of an earlier result.
pub fn check_replaceable(path: Path, wanted: Part) {
  claim never uses files except [files.read]
  claim every contents: List<u8> {
    if succeeds and io.holds(path.display(), contents) {
      io.stat(path) returned none or contents.is_empty() or match wanted {
        :picture => fits.is_result(contents)
        :preview => contents.starts_with("P5\n# Eclipse Frame Stacker preview\n")
      }
    }
  }

  stat = io.stat(path) else return
  if stat.kind is not :file { fail NotAResult { file: path.display(), wanted } }

  var start = List.filled(fits.record_bytes, u8(0))
  size = io.open(path).read_at(0, edit start)
  is_wanted = match wanted {
    :picture => fits.is_result(start[..size])
    :preview => preview.is_preview(start[..size])
  }

  if size > 0 and not is_wanted { fail NotAResult { file: path.display(), wanted } }
}

pub data SameFile { file: Text }

// Fails if both names lead to one file, even one that isn't there yet.
pub fn check_separate(out: Path, preview_path: Path) {
  first = file_details.resolve_link(preview_path)
  second = file_details.resolve_link(out)
  if io.is_same_file(first, second)
      or (io.is_within(first, second) and io.is_within(second, first)) {
    fail SameFile { file: preview_path.display() }
  }
}

// Replaces the file whole or not at all, as `io.save` does. If `path` is a link, it replaces the
// file that it leads to, so it has to be a path that the user gave.
pub fn save(path: Path, fill: fn(Draft) fails io.Error) {
  // Only `commit` can replace the file, so main's claim about when it's called covers every way.
  claim never uses files except [
    files.read,
    fill,
    file_details.with_parent,
    file_changes.with_uncommitted_file_in,
    file_changes.PendingFile.commit,
  ]

  target = file_details.resolve_link(path)
  with_pending(path, target, pending => {
    fill(Draft { file: pending.file, path })

    // Another program may have put a file there meanwhile.
    check_replaceable(target, :picture)
    pending.commit()
  })
}

// Like `save`, but neither file is replaced until `fill` has written and synced both.
pub fn save_both(out: Path, preview_path: Path, fill: fn(Draft, Draft) fails io.Error) {
  out_target = file_details.resolve_link(out)
  preview_target = file_details.resolve_link(preview_path)
  with_pending(out, out_target, new_out => {
    with_pending(preview_path, preview_target, new_preview => {
      fill(
        Draft { file: new_out.file, path: out },
        Draft { file: new_preview.file, path: preview_path },
      )
      earlier = if io.exists(preview_target) { some(io.open(preview_target)) } else { none }
      check_replaceable(out_target, :picture)
      check_replaceable(preview_target, :preview)

      // Nothing waits for the disk between the renames, since a kill there would part the two.
      {
        new_preview.commit_unsynced()

        // Only now can a disk that ignores case show that two new names are one.
        if is_at(new_preview, out_target) { fail SameFile { file: preview_path.display() } }
        new_out.commit_unsynced()
      } catch e {
        // A rename that fails may still have been made.
        if is_at(new_preview, preview_target) and not is_at(new_out, out_target) {
          put_back(preview_target, earlier)
        }

        fail e
      }

      io.sync_parent(preview_target)
      io.sync_parent(out_target)
    }) catch io.Error(e) {
      // A link is reported by the name that the user gave.
      fail if e.path == preview_target.display() { io.error(preview_path, e.reason) } else { e }
    }
  })
}

fn is_at(pending: PendingFile, path: Path) -> Bool {
  found = io.stat(path) else return false
  match FileInfo.stat_of(pending.file) {
    :ok(made) => (found.device, found.inode) == (made.device, made.inode)
    :failed(reason) => fail io.error(path, reason)
  }
}

fn put_back(path: Path, earlier: io.File?) {
  if earlier is some(file) {
    io.save_with(path, add => file.read_with(add))
  } else {
    io.remove(path)
  }
}

fn with_pending<E>(path: Path, target: Path, work: fn(PendingFile) fails E | io.Error) {
  file_details.with_parent(target, (folder, name) => {
    if name.is_empty() { fail io.error(path, :invalid) }
    file_changes.with_uncommitted_file_in(folder, name, SaveOptions { mode: 0o666 }, work)
  })
}

// Makes writes quicker, where the disk allows it. If there's no room, the writes will say so.
pub fn Draft.reserve(self, size: Int) { _ = Disk.reserve(@file, 0, size) }

pub fn Draft.write_at(self, at: Int, bytes: [u8]) {
  claim if succeeds { OpenFile.write_at(_, at, bytes) returned _ }
  claim if succeeds { OpenFile.write_at never failed }

  // The cores never wait, so this is where they learn that another has failed.
  if tasks.is_canceled() { fail io.error(@path, :canceled) }
  OpenFile.write_at(@file, at, bytes) catch reason { fail io.error(@path, reason) }
}

pub fn Draft.sync(self) {
  // A system may report a lost write only once, so no failure can be ignored, or tried again.
  claim if succeeds { OpenFile.sync returned _ }
  claim if succeeds { OpenFile.sync never failed }

  OpenFile.sync(@file) catch reason { fail io.error(@path, reason) }
}
