// Saves a file whose parts are written in any order, from any core.
import file_changes { SaveOptions }
import file_details
import io
import system { Disk, FileId, OpenFile }
import tasks
import ./fits

// A hidden file that will take the output's place.
pub type Draft { file: FileId, path: Path }

pub data NotAResult { file: Text }

// Fails unless the file is missing, empty or an earlier result.
pub fn check_replaceable(path: Path) {
  claim never uses files except [files.read]
  claim every contents: List<u8> {
    if succeeds and io.holds(path.display(), contents) {
      io.stat(path) returned none or contents.is_empty() or fits.is_result(contents)
    }
  }

  stat = io.stat(path) else return
  if stat.kind is not :file { fail NotAResult { file: path.display() } }

  var start = List.filled(fits.record_bytes, u8(0))
  size = io.open(path).read_at(0, edit start)
  if size > 0 and not fits.is_result(start[..size]) { fail NotAResult { file: path.display() } }
}

// Replaces the file whole or not at all, as `io.save` does. If `path` is a link, it replaces the
// file that it leads to, so it has to be a path that the user gave.
pub fn save(path: Path, fill: fn(Draft) fails io.Error) {
  // Only `commit` can replace the file, so main's claim about when it's called covers every way.
  claim never uses files except [
    files.read,
    fill,
    file_details.with_parent,
    file_changes.with_uncommitted_file_in,
    file_changes.PendingFile.commit,
  ]

  target = file_details.resolve_link(path)
  file_details.with_parent(target, (folder, name) => {
    if name.is_empty() { fail io.error(path, :invalid) }
    file_changes.with_uncommitted_file_in(folder, name, SaveOptions { mode: 0o666 }, pending => {
      fill(Draft { file: pending.file, path })

      // Another program may have put a file there meanwhile.
      check_replaceable(target)
      pending.commit()
    })
  })
}

// Makes writes quicker, where the disk allows it. If there's no room, the writes will say so.
pub fn Draft.reserve(self, size: Int) { _ = Disk.reserve(@file, 0, size) }

pub fn Draft.write_at(self, at: Int, bytes: [u8]) {
  claim if succeeds { OpenFile.write_at(_, at, bytes) returned _ }
  claim if succeeds { OpenFile.write_at never failed }

  // The cores never wait, so this is where they learn that another has failed.
  if tasks.is_canceled() { fail io.error(@path, :canceled) }
  OpenFile.write_at(@file, at, bytes) catch reason { fail io.error(@path, reason) }
}

pub fn Draft.sync(self) {
  // A system may report a lost write only once, so no failure can be ignored, or tried again.
  claim if succeeds { OpenFile.sync returned _ }
  claim if succeeds { OpenFile.sync never failed }

  OpenFile.sync(@file) catch reason { fail io.error(@path, reason) }
}
