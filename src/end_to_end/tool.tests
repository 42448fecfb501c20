// What the end-to-end tests share. They run the real main on a simulated machine.
import random
import server/scenarios { CommandResult, read_file_bytes, run_command, write_file }
import ../main
import ../pgm { Shape }
import ../plain { Pixel, Shot }
import ../samples { Folder, from_rows, from_shots }
import ../shift { Offset }

pub fn with_tool(scene: fn()) {
  scenarios.run(main.main, autostart: false, files: [("in/frames.csv", "")], scene)
}

pub fn write_folder(folder: Folder, path: Str = "in") {
  for name, contents in folder { write_file("{path}/{name}", contents) }
}

pub fn three_frames() -> Folder {
  from_rows(
    [("a.pgm,1,0,0", "AB"), ("b.pgm,1,0,0", "CD"), ("c.pgm,1,0,0", "Ez")],
    "file,exposure,dx,dy",
  )
}

// A row of four pixels: faint corona, bright corona, a prominence, and an edge that drifts away.
pub fn example() -> Folder {
  still = Offset { dx: 0, dy: 0 }
  drifted = Offset { dx: 1, dy: 0 }
  shots = [
    Shot { millis: 2000, offset: still, samples: [100, 4095, 4095, 150] },
    Shot { millis: 2000, offset: still, samples: [3000, 4000, 4095, 150] },
    Shot { millis: 2000, offset: drifted, samples: [0, 101, 4095, 4095] },
    Shot { millis: 2000, offset: drifted, samples: [0, 100, 20, 4095] },
    Shot { millis: 250, offset: still, samples: [100, 700, 4095, 106] },
    Shot { millis: 250, offset: still, samples: [100, 702, 4095, 106] },
    Shot { millis: 250, offset: drifted, samples: [0, 100, 701, 4095] },
  ]

  from_shots(shots, Shape { width: 4, height: 1 })
}

pub const usual = "in out.fits --saturation 4000 --black 100"

pub const untrimmed = "in out.fits --saturation 122 --trim 0"

pub const previewed = "in out.fits --saturation 255 --preview"

pub fn output() -> List<u8> { read_file_bytes("out.fits") else panic("there's no output") }

pub fn output_pixels(area: Int) -> List<Pixel> { samples.pixels_in(output(), area) }

pub fn expect_stored(picture: [Int?], map: [Int]) {
  expect output_pixels(map.size).map(pixel => pixel.value) == picture
  expect output_pixels(map.size).map(pixel => pixel.count) == map
}

fn all_files() -> Map<Text, List<u8>> { scenarios.main_host().edit_disk(disk => disk.files) }

pub fn files_on_disk() -> Int { all_files().size }

pub fn refusal(message: Str) -> CommandResult {
  CommandResult { exit_code: 1, stderr: "stacker: {message}\n" }
}

// A run that's refused says why in one line, and no file is made, changed or removed.
pub fn expect_refusal(command: Str, message: Str) {
  before = all_files()
  expect run_command(command) == refusal(message)
  expect all_files() == before
}

pub const is_input = "it's an input, so it can't be the output"
pub const not_a_result = "it isn't an earlier result, so it can't be replaced"
pub const not_a_preview = "it isn't an earlier preview, so it can't be replaced"

// Any of the exposures may have darks. There may be flats, of a burst's time or their own.
pub fn random_shots(area: Int, trim: Int, max_value: Int, edit rng: random.Rng) -> List<Shot> {
  var groups = List<(plain.Kind, Int)>()
  for millis in [3000, 700, 1][rng.below(3)..] { groups.push((:light, millis)) }
  if rng.below(3) > 0 { groups.push((:flat, [9000, 700, 1][rng.below(3)])) }
  for millis in Set.of(groups.map(group => group.1)) {
    if rng.below(3) > 0 { groups.push((:dark, millis)) }
  }

  var shots = List<Shot>()
  for (kind, millis) in groups {
    for _ in 0..1 + if kind is :light { rng.below(12) } else { 2 * trim + rng.below(4) } {
      drift = Offset { dx: i32(rng.below(7) - 3), dy: i32(rng.below(3) - 1) }
      shots.push(Shot {
        samples: List.filled_by(area, _ => u16(rng.below(max_value + 1))),
        millis,
        offset: if kind is :light { drift } else { Offset { dx: 0, dy: 0 } },
        kind,
      })
    }
  }

  shots
}
