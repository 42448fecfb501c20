// Stands in for another run that's still writing. Dropping it leaves its file, as a kill does.
import io
import system { Disk, OpenFile }
import unix { FileInfo }

pub data Run { folder: io.Folder, file: OpenFile, path: Text }

pub fn start(name: Str) -> Run {
  folder = io.Folder.open_to_edit(".")
  :ok(file) = Disk.draft(folder.handle, name, :writable, none) else panic("there's room")
  :ok(path) = FileInfo.real_path_of(file) else panic("it has a name")
  Run { folder, file, path: path.cut_last('/').1 else panic("it's in a folder") }
}
