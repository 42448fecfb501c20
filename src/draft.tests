import system { FakeDisk }
import ./samples

with Fs, Disk, FileInfo, FileControl = FakeDisk.new()

fn save_new_pair(out: Path, preview_path: Path) {
  save_both(out, preview_path, (picture, greys) => {
    picture.write_at(0, "new picture")
    greys.write_at(0, "new preview")
    picture.sync()
    greys.sync()
  })
}

fn saved_pair() -> List<List<u8>?> {
  ["out.fits", "look.pgm"].map(name => copy Fs.files.get(name))
}

test "whichever call of the disk fails, both files are new or both are as they were" {
  if each(false, true) { io.save("out.fits", samples.earlier_result()) }
  if each(false, true) { io.save("look.pgm", samples.earlier_preview()) }
  before = saved_pair()
  passing = each(0..=80)
  Disk.failing_calls = [passing]
  save_new_pair("out.fits", "look.pgm") catch _ {
    if saved_pair() == before { return }
  }

  expect saved_pair() == [copy "new picture".bytes, copy "new preview".bytes]

  // The range reaches past the last call.
  if passing == 80 { expect not Disk.failing_calls.is_empty() }
}

test "two new names that differ only in case are one file on some disks" {
  Disk.ignores_case = true
  expect save_new_pair("look", "LOOK") fails SameFile { file: "LOOK" }
  expect io.list_names(".") == []
}

test "a link to a read-only preview is named, and OUT stays as it was" {
  io.save("out.fits", samples.earlier_result())
  io.save("look.pgm", samples.earlier_preview())
  file_details.chmod("look.pgm", 0o444)
  file_details.make_symlink("look.pgm", "link")
  before = saved_pair()
  expect save_new_pair("out.fits", "link") fails io.Error { path: "link", reason: :denied, .. }
  expect saved_pair() == before
}
