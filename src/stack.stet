// Combines an expedition's frames a band at a time, on all cores, so no frame is ever held whole.
part proofs/stack

import cores
import io
import tasks
import ./average { Rules }
import ./band { Band, Batch, block_bytes, covers, runs_in }
import ./burst { Burst }
import ./calibration { FrameSet }
import ./draft { Draft, Drafts }
import ./fits
import ./frame { Frame }
import ./frame_list { Kind }
import ./group { Files, frame_stride }
import ./model { Pixel }
import ./network { lanes }
import ./pgm { Header, Shape }
import ./plan
import ./preview

// The longest exposure comes first, and every frame has this shape.
pub type Stack {
  pub readonly shape: Shape,
  pub readonly bursts: List<Burst>,
  pub readonly sets: List<FrameSet>,
  pub readonly bad_positions: Int,  // These are the ones that the flats make bad.
}
  claim @bursts.size > 0
  // A speck in a frame that counted twice would survive the trimming.
  claim are_different_files(files_of(@bursts, @sets))

spec fn files_of(bursts: [Burst], sets: [FrameSet]) -> [io.Stat] {
  bursts.flat_map(burst => burst.lights.frames.map(source => source.stat))
    + sets.flat_map(set => set.group.frames.map(source => source.stat))
}

spec fn are_different_files(stats: [io.Stat]) -> Bool {
  every j in 0..stats.size {
    every i in 0..j { not stats[i].is_same_file(stats[j]) }
  }
}

spec fn Stack.is_in(self, files: Files) -> Bool {
  every burst in @bursts { burst.lights.is_in(files) }
}

// What the picture should hold.
spec fn pixel_from(bursts: [Burst], files: Files, pixel: Int) -> Pixel {
  opaque

  model.combined(bursts.map(burst => burst.lights.pixel(files, pixel)))
}

pub fn open(folder: Path, listed: plan.Plan, rules: Rules, given_black: u16?) -> Stack {
  require listed.bursts.size > 0
  claim if succeeds {
    result.bursts.size == listed.bursts.size and every at, burst in result.bursts {
      burst.exposure == listed.bursts[at].exposure
        and burst.lights.recipe.gain == listed.bursts[at].gain
        and burst.lights.recipe.rules == rules
        and burst.lights.recipe.black == (given_black else 0)
        and burst.lights.frames.size == listed.bursts[at].entries.size
    }
  }

  // With only lights, no burst has a correction.
  claim if succeeds {
    result.sets.size == listed.sets.size and every burst in result.bursts {
      (burst.lights.recipe.correction is not none)
        == calibration.is_corrected(result.sets, burst.exposure)
    }
  }

  listed.check_options(rules.trim, given_black)
  black = given_black else 0
  var bursts = listed.bursts.map(burst => Burst.open(folder, burst, rules, black))
  sets = listed.sets.map(set => FrameSet.open(folder, set, rules))
  check_frames(bursts, sets, rules)
  shape = bursts[0].lights.frames[0].header.shape

  spec uncorrected = bursts
  bad_positions = calibration.calibrate(edit bursts, sets, shape.area(), black)
  proof corrections_keep_the_files(uncorrected, bursts, sets)
  Stack { shape, bursts, sets, bad_positions }
}

// Fails unless the frames are different files, which can be combined.
fn check_frames(bursts: [Burst], sets: [FrameSet], rules: Rules) {
  claim if succeeds { are_different_files(files_of(bursts, sets)) }

  var frames = List<read Frame>()
  for burst in bursts {
    for source in burst.lights.frames { frames.push(source) }
  }

  for set in sets {
    for source in set.group.frames { frames.push(source) }
  }

  for other in frames { check_frame(other, frames[0], rules) }
  if find_same_file(frames.map(source => source.stat)) is some((earlier, later)) {
    fail frames[later].invalid("it's the same file as {frames[earlier].name()}")
  }
}

// How many darks or flats are listed.
fn Stack.total(self, kind: Kind) -> Int {
  @sets.sum(set => if set.kind == kind { set.group.frames.size } else { 0 })
}

// Returns two positions that have the same file, whatever names it was opened by.
fn find_same_file(stats: [io.Stat]) -> (Size, Size)? {
  claim (result is none) == are_different_files(stats)

  var seen = Map<(Int, Int), Size>()
  for at, stat in stats {
    // `seen` has just the files so far.
    invariant every i in 0..at { seen.has((stats[i].device, stats[i].inode)) }
    invariant every key, i in seen { i < at and key == (stats[i].device, stats[i].inode) }

    identity = (stat.device, stat.inode)
    if seen.get(identity) is some(earlier) { return (earlier, at) }
    seen[identity] = at
  }

  none
}

fn check_frame(other: Frame, first: Frame, rules: Rules) {
  header = other.header
  if header.shape != first.header.shape or header.max_value != first.header.max_value {
    fail other.invalid("it's {describe(header)}, but {first.name()} is {describe(first.header)}")
  }

  // Otherwise, clipped values would pass for usable ones.
  if rules.saturation > header.max_value {
    fail other.invalid("its values stop at {header.max_value}, which is below --saturation")
  }
}

fn describe(header: Header) -> Text {
  "{header.shape.width}x{header.shape.height} with values up to {header.max_value}"
}

// Hands out the bands in order, and adds up how many pixels each burst gave.
locked port Progress = Tally { next_band, bands_started, add, totals }

type Tally { started: Size = 0, given: List<Int> }

fn Tally.next_band(edit self) -> Size { replace(edit @started, @started + 1) }

fn Tally.bands_started(self) -> Size { @started }

fn Tally.add(edit self, given: [Int]) {
  for at, pixels in given { @given[at] += pixels }
}

fn Tally.totals(self) -> List<Int> { @given }

// How the work is divided, which never changes the result.
pub data Division {
  workers: Size,
  band_blocks: Size,   // A worker combines and writes this many blocks at a time,
  batch_blocks: Size,  // and holds a burst's samples for this many of them.
  sync_bands: Size,    // The output is synced after this many bands.
}

pub fn Stack.divide(self, max_workers: Int) -> Division {
  Division(@shape.area(), @most_frames(), max_workers)
}

pub fn Division.new(area: Int, frames: Int, max_workers: Int) -> Division {
  blocks = area.ceil_div(lanes)

  // A batch should fit in a core's cache, unless that makes each read too short to be worth its
  // call.
  batch_blocks = min((768 * 1024 / (frames * block_bytes)).clamp(64, 1024), blocks)

  // Long bands take fewer writes, but every core should get some.
  band_blocks = (blocks / (4 * max_workers)).clamp(batch_blocks, 2048)
  Division {
    workers: min(min(max_workers, cores.most_threads), blocks.ceil_div(band_blocks)),
    band_blocks,
    batch_blocks,
    sync_bands: 65_536 / band_blocks,  // That's about 20 MB.
  }
}

fn Stack.most_frames(self) -> Int {
  @bursts.map(burst => burst.lights.frames.size).max() else panic("a stack has a burst")
}

// Writes the FITS file and any preview, and returns how many pixels each burst gave.
pub fn Stack.write(self, drafts: Drafts, division: Division) -> List<Int> {
  // Every frame is found unchanged, and nothing is read after that.
  claim if succeeds { @was_found_unchanged() }
  claim before Frame.read_fully { Frame.check_unchanged never called }

  (out, preview_out) = (drafts.out, drafts.preview)
  longest = @bursts[0]
  layout = fits.Layout { shape: @shape }
  out.reserve(layout.map_at(@shape.area()))
  totals = fits.Totals { darks: @total(:dark), flats: @total(:flat) }
  framing = layout.framing(
    longest.exposure, longest.lights.recipe.rules, longest.lights.recipe.black, totals,
  )
  for (at, bytes) in framing { out.write_at(at, bytes) }
  if preview_out is some(file) {
    header = preview.header(@shape)
    file.reserve(header.size + @shape.area())
    file.write_at(0, header)
  }

  bands = @shape.area().ceil_div(division.band_blocks * lanes)
  with Progress = Tally { given: List.filled(@bursts.size, 0) } {
    cores.each(division.workers + Int(bands > division.sync_bands), core => {
      // No core ignores a failure of the disk, and `cores.each` fails if any core does.
      claim if succeeds { Draft.sync never failed }
      claim if succeeds { Draft.write_at never failed }
      claim if succeeds { Frame.read_fully never failed }

      if core < division.workers {
        @write_bands(out, preview_out, layout, division)
      } else {
        sync_early(out, bands, division.sync_bands)
      }
    })

    // The wait for the disk has to come before the last checks of the frames and the output.
    out.sync()
    if preview_out is some(file) { file.sync() }

    // A frame that changed between two reads would leave bands from both of its versions.
    @check_unchanged()
    Progress.totals()
  }
}

fn Stack.check_unchanged(self) {
  claim if succeeds { @was_found_unchanged() }

  for burst in @bursts { burst.lights.check_unchanged() }
  for set in @sets { set.group.check_unchanged() }
}

spec fn Stack.was_found_unchanged(self) -> Bool {
  (every burst in @bursts { burst.lights.was_found_unchanged() })
    and (every set in @sets { set.group.was_found_unchanged() })
}

// Has the disk store the output while the rest is worked out, so the last sync is short.
fn sync_early(out: Draft, bands: Int, sync_bands: Int) {
  claim if succeeds { Draft.sync never failed }

  var synced = 0
  loop {
    started = Progress.bands_started()
    if started >= bands { return }
    if started - synced >= sync_bands {
      out.sync()
      synced = started
    } else if tasks.sleep(500us) is not :woke {
      return
    }
  }
}

// One core's work. It takes bands until there are none left, and writes each to its place.
fn Stack.write_bands(
  self,
  out: Draft,
  preview_out: Draft?,
  layout: fits.Layout,
  division: Division,
) {
  claim if succeeds { Draft.write_at never failed }
  claim if succeeds { Frame.read_fully never failed }

  area = @shape.area()
  band_pixels = division.band_blocks * lanes
  var buffer = List.filled(@most_frames() * frame_stride(division.batch_blocks), u8(0))
  var combined = Band(), given = List.filled(@bursts.size, 0), greys = List<u8>()
  loop {
    first = Progress.next_band() * band_pixels
    if first >= area { break }
    pixels = min(band_pixels, area - first)
    @combine(edit combined, first, pixels, division.batch_blocks, edit buffer, edit given)
    out.write_at(layout.picture_at(first), combined.picture[..8 * pixels])
    out.write_at(layout.map_at(first), combined.map[..2 * pixels])
    if preview_out is some(file) {
      greys.grow_to(pixels, 0)
      preview.shade(combined.picture[..8 * pixels], edit greys[..pixels])
      file.write_at(preview.header(@shape).size + first, greys[..pixels])
    }
  }

  Progress.add(given)
}

// Makes `combined` the band that starts at pixel `first`, and adds to what each burst has given.
inline fn Stack.combine(
  self,
  edit combined: Band,
  first: Size,
  pixels: Size,
  batch_blocks: Size,
  edit buffer: [u8],
  edit given: [Int],
) {
  claim never uses files except [files.read]
  claim if succeeds { Frame.read_fully never failed }

  // Every pixel is the model's, whatever the band and the buffer held before.
  claim every files: Files {
    if succeeds and @is_in(files) {
      every at in 0..pixels { combined.pixel(at) == pixel_from(@bursts, files, first + at) }
    }
  }

  combined.reset(pixels.ceil_div(lanes))

  // The longest exposure usually gives most of the picture, so the others are read only where
  // they're needed.
  for at, burst in @bursts {
    invariant every files: Files {
      if @is_in(files) { is_from(combined, @bursts[..at], files, first) }
    }

    batches = combined.marked_batches(batch_blocks)
    if batches.is_empty() {
      prove every files: Files {
        if @is_in(files) { is_from(combined, @bursts, files, first) }
      } by {
        shorter_ones_are_not_needed(combined, @bursts, at, files, first)
      }

      return
    }

    spec before = combined
    given[at] += burst.lights.fill_all(edit combined, first, batches, edit buffer)
    prove every files: Files {
      if @is_in(files) { is_from(combined, @bursts[..at + 1], files, first) }
    } by {
      one_more_burst(before, combined, @bursts, at, batches, files, first)
    }
  }
}
