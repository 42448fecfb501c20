import random
import system { FakeDisk }
import ./other_run
import ./samples

with Fs, Disk, FileInfo, FileControl = FakeDisk.new()

fn save_new_pair(out: Path, preview_path: Path) {
  save(Outputs { out, preview: preview_path }, drafts => {
    greys = drafts.preview else panic("there's a preview")
    drafts.out.write_at(0, "new picture")
    greys.write_at(0, "new preview")
    drafts.sync()
  })
}

fn saved_pair() -> List<List<u8>?> {
  ["out.fits", "look.pgm"].map(name => copy Fs.files.get(name))
}

test "whichever call of the disk fails, both files are new or both are as they were" {
  if each(false, true) { io.save("out.fits", samples.earlier_result()) }
  if each(false, true) { io.save("look.pgm", samples.earlier_preview()) }
  before = saved_pair()
  passing = each(0..=80)
  Disk.failing_calls = [passing]
  save_new_pair("out.fits", "look.pgm") catch _ {
    if saved_pair() == before { return }
  }

  expect saved_pair() == [copy "new picture".bytes, copy "new preview".bytes]

  // The range reaches past the last call.
  if passing == 80 { expect not Disk.failing_calls.is_empty() }
}

test "two new names that differ only in case are one file on some disks" {
  Disk.ignores_case = true
  expect save_new_pair("look", "LOOK") fails protect.Refused { file: "LOOK", reason: :is_out }
  expect io.list_names(".") == []
}

test "a link to a read-only preview is named, and OUT stays as it was" {
  io.save("out.fits", samples.earlier_result())
  io.save("look.pgm", samples.earlier_preview())
  file_details.chmod("look.pgm", 0o444)
  file_details.make_symlink("look.pgm", "link")
  before = saved_pair()
  expect save_new_pair("out.fits", "link") fails io.Error { path: "link", reason: :denied, .. }
  expect saved_pair() == before
}

test "however runs overlapped, a save removes just what the interrupted ones left of its files" (
  seed: u64,
) {
  var rng = random.new(seed)

  // The first two are saved. Hidden names only have room for the start of a long one.
  names: List<Text> = [
    ["out.fits", "a", "a".repeat(255)][rng.below(3)],
    "look.pgm",
    "a".repeat(254),
    "out.fits.2",
  ]

  var running = List<(Size, other_run.Run)>(), left = Map<Text, Size>(), kept = Set<Text>()
  for _ in 0..1 + rng.below(4) {
    for _ in 0..rng.below(30) {
      at = rng.below(names.size)
      other = other_run.start(names[at])
      _ = left.swap_remove(other.path)
      for mine in look_alikes(other.path) {
        if mine.size <= 255 and rng.below(8) == 0 and kept.add(mine) { Fs.write_file(mine, "mine") }
      }

      running.push((at, other))
    }

    for _ in 0..rng.below(running.size + 1) {
      (at, other) = running.swap_remove(rng.below(running.size))
      if rng.below(2) == 0 { left[other.path] = at } else { _ = Disk.unlink(other.file) }
    }

    saved = 1 + rng.below(2)
    out = system.any_path(names[0])
    if saved == 1 {
      save(Outputs { out }, _ => {})
    } else {
      save(Outputs { out, preview: "look.pgm" }, _ => {})
    }

    kept.extend(names[..saved])
    left.retain((_, at) => at >= saved)
    expect io.list_names(".")
      == (kept.keys() + left.keys() + running.map(run => run.1.path)).sorted()
  }
}

// Names that a user might give to a copy of a hidden file, or to a file of their own.
fn look_alikes(hidden: Str) -> List<Text> {
  stem = hidden.trim_suffix(".saving~")
  endings = [".saving~.bak", ".saving", "-copy.saving~", "-02.saving~", "-0.saving~", "2x.saving~"]
  endings.map(ending => "{stem}{ending}")
    + [hidden[1..], "._{hidden}", ".out.fits.saving~", ".out.fits.0123456789abcdef-2.saving~"]
}

test "a leftover that can't be removed stays, and the others go" {
  paths = List.filled_by(4, _ => other_run.start("out.fits")).map(run => run.path)
  file_details.set_metadata(io.Folder.open_to_edit("."), paths[1], mode: 0o444)
  Fs.denied = [paths[2]]
  save(Outputs { out: "out.fits" }, _ => {})
  expect io.list_names(".") == [paths[1], paths[2], "out.fits"]
}
