// Saves a file whose parts are written in any order, from any core.
import file_changes { PendingFile, SaveOptions }
import file_details
import io
import system { Disk, FileId, OpenFile }
import tasks
import unix { FileInfo }
import ./fits
import ./leftovers
import ./preview

// A hidden file that will take the output's place.
pub type Draft { file: FileId, path: Path }

pub data NotAResult { file: Text }

// Fails unless the file is missing, empty or an earlier result.
pub fn check_replaceable(path: Path) {
  claim never uses files except [files.read]
  claim every contents: List<u8> {
    if succeeds and io.holds(path.display(), contents) {
      io.stat(path) returned none or contents.is_empty() or fits.is_result(contents)
    }
  }

  if not is_replaceable(path, fits.is_result) { fail NotAResult { file: path.display() } }
}

pub data NotAPreview { file: Text }

// Fails unless the file is missing, empty or an earlier preview.
pub fn check_preview_replaceable(path: Path) {
  claim never uses files except [files.read]
  claim every contents: List<u8> {
    if succeeds and io.holds(path.display(), contents) {
      io.stat(path) returned none
        or contents.is_empty()
        or contents.starts_with("P5\n# Eclipse Frame Stacker preview\n")
    }
  }

  if not is_replaceable(path, preview.is_preview) { fail NotAPreview { file: path.display() } }
}

fn is_replaceable(path: Path, is_ours: fn([u8]) -> Bool) -> Bool {
  stat = io.stat(path) else return true
  if stat.kind is not :file { return false }

  var start = List.filled(fits.record_bytes, u8(0))
  size = io.open(path).read_at(0, edit start)
  size == 0 or is_ours(start[..size])
}

// Returns the file that a save would replace, which needn't exist.
fn target_of(path: Path) -> Path {
  file_details.resolve_link(path) catch e {
    // The library denies any link that it can't follow, even if that's for a missing folder.
    fail if e.reason is :denied and io.stat(path) is none { io.error(path, :missing) } else { e }
  }
}

pub data SameFile { file: Text }

// Fails if both names lead to one file, even one that isn't there yet.
pub fn check_separate(out: Path, preview_path: Path) {
  first = target_of(preview_path)
  second = target_of(out)
  if io.is_same_file(first, second)
      or (io.is_within(first, second) and io.is_within(second, first)) {
    fail SameFile { file: preview_path.display() }
  }
}

// Replaces the file whole or not at all, as `io.save` does. If `path` is a link, it replaces the
// file that it leads to, so it has to be a path that the user gave.
pub fn save(path: Path, fill: fn(Draft) fails io.Error) {
  // Only `commit` can replace the file, so main's claim about when it's called covers every way.
  claim never uses files except [
    files.read,
    fill,
    file_details.with_parent,
    file_changes.with_uncommitted_file_in,
    file_changes.PendingFile.commit,
    leftovers.remove,
  ]

  target = target_of(path)
  with_pending(path, target, pending => {
    fill(Draft { file: pending.file, path })

    // Another program may have put a file there meanwhile.
    check_replaceable(target)
    pending.commit()
  })
}

// Like `save`, but neither file is replaced until `fill` has written and synced both.
pub fn save_both(out: Path, preview_path: Path, fill: fn(Draft, Draft) fails io.Error) {
  claim never uses files except [
    files.read,
    fill,
    file_details.with_parent,
    file_changes.with_uncommitted_file_in,
    file_changes.PendingFile.commit_unsynced,
    io.sync_parent,
    leftovers.remove,
    put_back,
  ]

  out_target = target_of(out)
  preview_target = target_of(preview_path)
  with_pending(out, out_target, new_out => {
    with_pending(preview_path, preview_target, new_preview => {
      fill(
        Draft { file: new_out.file, path: out },
        Draft { file: new_preview.file, path: preview_path },
      )

      commit_both(new_out, out_target, new_preview, preview_target)
    })
  })
}

fn commit_both(new_out: PendingFile, out: Path, new_preview: PendingFile, preview_path: Path) {
  claim before PendingFile.commit_unsynced { check_replaceable(out) returned _ }
  claim before PendingFile.commit_unsynced { check_preview_replaceable(preview_path) returned _ }

  // Only a rename is ever undone, and then the save fails.
  claim before put_back { PendingFile.commit_unsynced called }
  claim if succeeds { put_back never called }

  earlier = if io.exists(preview_path) { some(io.open(preview_path)) } else { none }
  check_replaceable(out)
  check_preview_replaceable(preview_path)

  // Nothing waits for the disk between the renames, since a kill there would part the two.
  {
    new_preview.commit_unsynced()

    // Only now can a disk that ignores case show that two new names are one.
    if is_at(new_preview, out) { fail SameFile { file: preview_path.display() } }
    new_out.commit_unsynced()
  } catch e {
    // A rename that fails may still have been made.
    if is_at(new_preview, preview_path) and not is_at(new_out, out) {
      put_back(preview_path, earlier)
    }

    fail e
  }

  io.sync_parent(preview_path)
  io.sync_parent(out)
}

fn is_at(pending: PendingFile, path: Path) -> Bool {
  found = io.stat(path) else return false
  match FileInfo.stat_of(pending.file) {
    :ok(made) => (found.device, found.inode) == (made.device, made.inode)
    :failed(reason) => fail io.error(path, reason)
  }
}

fn put_back(path: Path, earlier: io.File?) {
  if earlier is some(file) {
    io.save_with(path, add => file.read_with(add))
  } else {
    io.remove(path)
  }
}

fn with_pending<E>(path: Path, target: Path, work: fn(PendingFile) fails E | io.Error) {
  file_details.with_parent(target, (folder, name) => {
    if name.is_empty() { fail io.error(path, :invalid) }
    file_changes.with_uncommitted_file_in(folder, name, SaveOptions { mode: 0o666 }, pending => {
      family = leftovers.family_of(pending)
      work(pending)

      // This comes last, since another run may have been interrupted during this one.
      if family is some(ours) { leftovers.remove(folder, ours) }
    })
  }) catch io.Error(e) {
    // A link is reported by the name that the user gave.
    fail if e.path == target.display() { io.error(path, e.reason) } else { e }
  }
}

// Makes writes quicker, where the disk allows it. If there's no room, the writes will say so.
pub fn Draft.reserve(self, size: Int) { _ = Disk.reserve(@file, 0, size) }

pub fn Draft.write_at(self, at: Int, bytes: [u8]) {
  claim if succeeds { OpenFile.write_at(_, at, bytes) returned _ }
  claim if succeeds { OpenFile.write_at never failed }

  // The cores never wait, so this is where they learn that another has failed.
  if tasks.is_canceled() { fail io.error(@path, :canceled) }
  OpenFile.write_at(@file, at, bytes) catch reason { fail io.error(@path, reason) }
}

pub fn Draft.sync(self) {
  // A system may report a lost write only once, so no failure can be ignored, or tried again.
  claim if succeeds { OpenFile.sync returned _ }
  claim if succeeds { OpenFile.sync never failed }

  OpenFile.sync(@file) catch reason { fail io.error(@path, reason) }
}
