// Removes the drafts that interrupted runs left. The library names a file's drafts
// .NAME.HASH.saving~, .NAME.HASH-2.saving~ and so on, and a save clears only the one that it takes.
// Its `remove_temps` would clear the whole folder, but this program may only change its own files.
import file_changes { PendingFile }
import file_details
import io
import system { Disk }
import unix { FileInfo }

// A run holds a lock on this byte of its draft for as long as it lives.
const lock_at = 1 << 62

// What all the drafts of one file have in common. It can only be read before the draft is renamed.
pub fn family_of(pending: PendingFile) -> Text? {
  :ok(path) = FileInfo.real_path_of(pending.file) else return none
  try family_in(try path.cut_last('/').1)
}

fn family_in(name: Str) -> Str? {
  stem = try name.strip_suffix(".saving~")
  (family, some(digits)) = stem.cut_last('-') else return stem
  if digits.to_int() is some(number) and number >= 2 and digits == "{number}" {
    family
  } else {
    stem
  }
}

// The result is saved by now, so what can't be listed or removed just stays.
pub fn remove(folder: io.Folder, family: Str) {
  claim succeeds

  names = folder.list_names() catch _ { return }
  for name in names {
    if family_in(name) == family {
      remove_if_abandoned(folder, name) catch _ {}
    }
  }
}

fn remove_if_abandoned(folder: io.Folder, name: Str) {
  claim before io.Folder.remove { last Disk.lock(_, lock_at, 1, :exclusive) returned :done }

  if file_details.metadata_in(folder, name)?.kind != :file { return }
  file = folder.open_to_write(name, create: false)
  if Disk.lock(file.handle, lock_at, 1, :exclusive) is not :done { return }

  // Before the lock was taken, another run may have removed this file and used its name again.
  now = file_details.metadata_in(folder, name) else return
  if now.is_same_file(file_details.metadata_of(file)) { folder.remove(name, durable: false) }
}
