// Saves files whose parts are written in any order, from any core. What they may replace is up to
// protect.stet.
import file_changes { PendingFile, SaveOptions }
import file_details
import io
import system { Disk, FileId, OpenFile }
import tasks
import unix { FileInfo }
import ./leftovers
import ./protect { Outputs, check_replaceable, target_of }

// A hidden file that will take the output's place.
pub type Draft { file: FileId, path: Path }

pub data Drafts { out: Draft, preview: Draft? = none }

// Replaces each output whole or not at all, once `fill` has written and synced its draft. A link is
// followed, so these have to be paths that the user gave.
pub fn save(outputs: Outputs, fill: fn(Drafts) fails io.Error) {
  match outputs.preview {
    none => save_one(outputs.out, fill)
    some(path) => save_both(outputs.out, path, fill)
  }
}

fn save_one(path: Path, fill: fn(Drafts) fails io.Error) {
  // Only `commit` can replace the file, so main's claim about when it's called covers every way.
  claim never uses files except [
    files.read,
    fill,
    file_details.with_parent,
    file_changes.with_uncommitted_file_in,
    file_changes.PendingFile.commit,
    leftovers.remove,
  ]

  target = target_of(path)
  with_pending(path, target, pending => {
    fill(Drafts { out: Draft { file: pending.file, path } })

    // Another program may have put a file there meanwhile.
    check_replaceable(target, :out)
    pending.commit()
  })
}

// Neither file is replaced until both are ready.
fn save_both(out: Path, preview_path: Path, fill: fn(Drafts) fails io.Error) {
  claim never uses files except [
    files.read,
    fill,
    file_details.with_parent,
    file_changes.with_uncommitted_file_in,
    file_changes.PendingFile.commit_unsynced,
    io.sync_parent,
    leftovers.remove,
    put_back,
  ]

  out_target = target_of(out)
  preview_target = target_of(preview_path)
  with_pending(out, out_target, new_out => {
    with_pending(preview_path, preview_target, new_preview => {
      fill(Drafts {
        out: Draft { file: new_out.file, path: out },
        preview: Draft { file: new_preview.file, path: preview_path },
      })

      commit_both(new_out, out_target, new_preview, preview_target)
    })
  })
}

fn commit_both(new_out: PendingFile, out: Path, new_preview: PendingFile, preview_path: Path) {
  claim before PendingFile.commit_unsynced { check_replaceable(out, :out) returned _ }
  claim before PendingFile.commit_unsynced { check_replaceable(preview_path, :preview) returned _ }

  // Only a rename is ever undone, and then the save fails.
  claim before put_back { PendingFile.commit_unsynced called }
  claim if succeeds { put_back never called }

  earlier = if io.exists(preview_path) { some(io.open(preview_path)) } else { none }
  check_replaceable(out, :out)
  check_replaceable(preview_path, :preview)

  // Nothing waits for the disk between the renames, since a kill there would part the two.
  {
    new_preview.commit_unsynced()

    // Only now can a disk that ignores case show that two new names are one.
    if is_at(new_preview, out) { fail protect.refused(preview_path, :is_out) }
    new_out.commit_unsynced()
  } catch e {
    // A rename that fails may still have been made.
    if is_at(new_preview, preview_path) and not is_at(new_out, out) {
      put_back(preview_path, earlier)
    }

    fail e
  }

  io.sync_parent(preview_path)
  io.sync_parent(out)
}

fn is_at(pending: PendingFile, path: Path) -> Bool {
  found = io.stat(path) else return false
  match FileInfo.stat_of(pending.file) {
    :ok(made) => (found.device, found.inode) == (made.device, made.inode)
    :failed(reason) => fail io.error(path, reason)
  }
}

fn put_back(path: Path, earlier: io.File?) {
  if earlier is some(file) {
    io.save_with(path, add => file.read_with(add))
  } else {
    io.remove(path)
  }
}

fn with_pending<E>(path: Path, target: Path, work: fn(PendingFile) fails E | io.Error) {
  file_details.with_parent(target, (folder, name) => {
    if name.is_empty() { fail io.error(path, :invalid) }
    file_changes.with_uncommitted_file_in(folder, name, SaveOptions { mode: 0o666 }, pending => {
      family = leftovers.family_of(pending)
      work(pending)

      // This comes last, since another run may have been interrupted during this one.
      if family is some(ours) { leftovers.remove(folder, ours) }
    })
  }) catch io.Error(e) {
    // A link is reported by the name that the user gave.
    fail if e.path == target.display() { io.error(path, e.reason) } else { e }
  }
}

// Makes writes quicker, where the disk allows it. If there's no room, the writes will say so.
pub fn Draft.reserve(self, size: Int) { _ = Disk.reserve(@file, 0, size) }

pub fn Draft.write_at(self, at: Int, bytes: [u8]) {
  claim if succeeds { OpenFile.write_at(_, at, bytes) returned _ }
  claim if succeeds { OpenFile.write_at never failed }

  // The cores never wait, so this is where they learn that another has failed.
  if tasks.is_canceled() { fail io.error(@path, :canceled) }
  OpenFile.write_at(@file, at, bytes) catch reason { fail io.error(@path, reason) }
}

pub fn Draft.sync(self) {
  // A system may report a lost write only once, so no failure can be ignored, or tried again.
  claim if succeeds { OpenFile.sync returned _ }
  claim if succeeds { OpenFile.sync never failed }

  OpenFile.sync(@file) catch reason { fail io.error(@path, reason) }
}

pub fn Drafts.sync(self) {
  @out.sync()
  if @preview is some(file) { file.sync() }
}
