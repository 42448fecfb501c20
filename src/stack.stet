// Combines an expedition's frames a band at a time, on all cores, so no frame is ever held whole.
part proofs/stack

import cores
import tasks
import ./average { Rules }
import ./band { Band, Batch, Recipe, Run, block_bytes, blocks_in, covers, sample_at }
import ./draft { Draft }
import ./exposure { Exposure }
import ./fits
import ./frame { Frame }
import ./model { Pixel }
import ./network { Network, lanes }
import ./pgm { Header, Shape }
import ./plan

pub type Burst {
  pub readonly exposure: Exposure,
  pub readonly recipe: Recipe,
  pub readonly frames: List<Frame>,
}
  claim @recipe.sorter.inputs == @frames.size

// What each file holds, by its name. A proof can't know that no other program changes a frame, so
// the claims are about any `Files` that all the reads have agreed with.
type Files = Map<Text, List<u8>>

spec fn contents_of(source: Frame, files: Files) -> [u8] { files.get(source.name()) else [] }

spec fn Burst.is_in(self, files: Files) -> Bool {
  every source in @frames { source.holds(contents_of(source, files)) }
}

// What this burst alone would give for a pixel of the picture.
spec fn Burst.pixel(self, files: Files, pixel: Int) -> Pixel {
  opaque

  @recipe.pixel_from(@frames.map(source => source.value_at(contents_of(source, files), pixel)))
}

// The longest exposure comes first, and every frame has this shape.
pub type Stack { pub readonly shape: Shape, pub readonly bursts: List<Burst> }
  claim @bursts.size > 0

spec fn Stack.is_in(self, files: Files) -> Bool {
  every burst in @bursts { burst.is_in(files) }
}

// What the picture should hold.
spec fn pixel_from(bursts: [Burst], files: Files, pixel: Int) -> Pixel {
  opaque

  model.combined(bursts.map(burst => burst.pixel(files, pixel)))
}

pub fn open(folder: Path, listed: [plan.Burst], rules: Rules, black: u16) -> Stack {
  require listed.size > 0
  claim if succeeds {
    result.bursts.size == listed.size and every at, burst in result.bursts {
      burst.exposure == listed[at].exposure
        and burst.recipe.gain == listed[at].gain
        and burst.recipe.rules == rules
        and burst.recipe.black == black
        and burst.frames.size == listed[at].entries.size
    }
  }

  bursts = listed.map(burst => Burst {
    exposure: burst.exposure,
    recipe: Recipe { sorter: Network(burst.entries.size), rules, black, gain: burst.gain },
    frames: burst.entries.map(entry => frame.open(entry.path_in(folder), entry.offset)),
  })

  first = bursts[0].frames[0]
  for burst in bursts {
    for other in burst.frames { check_frame(other, first, rules) }
  }

  Stack { shape: first.header.shape, bursts }
}

fn check_frame(other: Frame, first: Frame, rules: Rules) {
  header = other.header
  if header.shape != first.header.shape or header.max_value != first.header.max_value {
    fail other.invalid("it's {describe(header)}, but {first.name()} is {describe(first.header)}")
  }

  // Otherwise, clipped values would pass for usable ones.
  if rules.saturation > header.max_value {
    fail other.invalid("its values stop at {header.max_value}, which is below --saturation")
  }
}

fn describe(header: Header) -> Text {
  "{header.shape.width}x{header.shape.height} with values up to {header.max_value}"
}

// Hands out the bands in order, and adds up how many pixels each burst gave.
locked port Progress = Tally { next_band, bands_started, add, totals }

type Tally { started: Size = 0, given: List<Int> }

fn Tally.next_band(edit self) -> Size { replace(edit @started, @started + 1) }

fn Tally.bands_started(self) -> Size { @started }

fn Tally.add(edit self, given: [Int]) {
  for at, pixels in given { @given[at] += pixels }
}

fn Tally.totals(self) -> List<Int> { @given }

// How the work is divided, which never changes the result.
pub data Division {
  workers: Size,
  band_blocks: Size,   // A worker combines and writes this many blocks at a time,
  batch_blocks: Size,  // and holds a burst's samples for this many of them.
  sync_bands: Size,    // The output is synced after this many bands.
}

pub fn Stack.divide(self, max_workers: Int) -> Division {
  blocks = @shape.area().ceil_div(lanes)

  // A batch should fit in a core's cache, unless that makes each read too short to be worth its
  // call.
  batch_blocks = min((768 * 1024 / (@most_frames() * block_bytes)).clamp(64, 1024), blocks)

  // Long bands take fewer writes, but every core should get some.
  band_blocks = (blocks / (4 * max_workers)).clamp(batch_blocks, 2048)
  Division {
    workers: min(min(max_workers, cores.most_threads), blocks.ceil_div(band_blocks)),
    band_blocks,
    batch_blocks,
    sync_bands: 65_536 / band_blocks,  // That's about 20 MB.
  }
}

fn Stack.most_frames(self) -> Int {
  @bursts.map(burst => burst.frames.size).max() else panic("a stack has a burst")
}

// Writes the FITS file, and returns how many pixels each burst gave.
pub fn Stack.write(self, out: Draft, division: Division) -> List<Int> {
  longest = @bursts[0]
  layout = fits.Layout { shape: @shape }
  out.reserve(layout.map_at(@shape.area()))
  for (at, bytes) in layout.framing(longest.exposure, longest.recipe.rules, longest.recipe.black) {
    out.write_at(at, bytes)
  }

  bands = @shape.area().ceil_div(division.band_blocks * lanes)
  with Progress = Tally { given: List.filled(@bursts.size, 0) } {
    cores.each(division.workers + Int(bands > division.sync_bands), core => {
      // No core ignores a failure of the disk, and `cores.each` fails if any core does.
      claim if succeeds { Draft.sync never failed }
      claim if succeeds { Draft.write_at never failed }
      claim if succeeds { Frame.read_fully never failed }

      if core < division.workers {
        @write_bands(out, layout, division)
      } else {
        sync_early(out, bands, division.sync_bands)
      }
    })

    Progress.totals()
  }
}

// Has the disk store the output while the rest is worked out, so the save's own sync is short.
fn sync_early(out: Draft, bands: Int, sync_bands: Int) {
  claim if succeeds { Draft.sync never failed }

  var synced = 0
  loop {
    started = Progress.bands_started()
    if started >= bands { return }
    if started - synced >= sync_bands {
      out.sync()
      synced = started
    } else if tasks.sleep(500us) is not :woke {
      return
    }
  }
}

// One core's work. It takes bands until there are none left, and writes each to its place.
fn Stack.write_bands(self, out: Draft, layout: fits.Layout, division: Division) {
  claim if succeeds { Draft.write_at never failed }
  claim if succeeds { Frame.read_fully never failed }

  area = @shape.area()
  band_pixels = division.band_blocks * lanes
  var buffer = List.filled(@most_frames() * frame_stride(division.batch_blocks), u8(0))
  var combined = Band(), given = List.filled(@bursts.size, 0)
  loop {
    first = Progress.next_band() * band_pixels
    if first >= area { break }
    pixels = min(band_pixels, area - first)
    @combine(edit combined, first, pixels, division.batch_blocks, edit buffer, edit given)
    out.write_at(layout.picture_at(first), combined.picture[..8 * pixels])
    out.write_at(layout.map_at(first), combined.map[..2 * pixels])
  }

  Progress.add(given)
}

// Makes `combined` the band that starts at pixel `first`, and adds to what each burst has given.
inline fn Stack.combine(
  self,
  edit combined: Band,
  first: Size,
  pixels: Size,
  batch_blocks: Size,
  edit buffer: [u8],
  edit given: [Int],
) {
  claim never uses files except [files.read]
  claim if succeeds { Frame.read_fully never failed }

  // Every pixel is the model's, whatever the band and the buffer held before.
  claim every files: Files {
    if succeeds and @is_in(files) {
      every at in 0..pixels { combined.pixel(at) == pixel_from(@bursts, files, first + at) }
    }
  }

  combined.reset(pixels.ceil_div(lanes))

  // The longest exposure usually gives most of the picture, so the others are read only where
  // they're needed.
  for at, burst in @bursts {
    invariant combined.size() >= pixels
    invariant every files: Files {
      if @is_in(files) { is_from(combined, @bursts[..at], files, first) }
    }

    batches = combined.marked_batches(batch_blocks)
    if batches.is_empty() {
      prove every files: Files {
        if @is_in(files) { is_from(combined, @bursts, files, first) }
      } by {
        shorter_ones_are_not_needed(combined, @bursts, at, files, first)
      }

      return
    }

    spec before = combined
    given[at] += burst.fill_all(edit combined, first, batches, edit buffer)
    prove every files: Files {
      if @is_in(files) { is_from(combined, @bursts[..at + 1], files, first) }
    } by {
      one_more_burst(before, combined, @bursts, at, batches, files, first)
    }
  }
}

inline fn Burst.fill_all(
  self,
  edit combined: Band,
  first: Size,
  batches: [Batch],
  edit buffer: [u8],
) -> Int {
  claim if succeeds { Frame.read_fully never failed }
  claim combined.size() == old combined.size()
  claim every files: Files {
    if succeeds and @is_in(files) {
      @has_filled(files, first, runs_in(batches), old combined, combined)
    }
  }

  var filled = 0
  for _done, batch in batches {
    spec earlier = runs_in(batches[.._done])

    invariant combined.size() == old combined.size()
    invariant every files: Files {
      if @is_in(files) { @has_filled(files, first, earlier, old combined, combined) }
    }

    spec before = combined
    filled += @fill(edit combined, first, batch, edit buffer)
    prove every files: Files {
      if @is_in(files) {
        @has_filled(files, first, earlier + batch.runs, old combined, combined)
      }
    } by {
      fills_add_up(self, files, first, earlier, batch.runs, old combined, before, combined)
    }

    prove runs_in(batches[.._done + 1]) == earlier + batch.runs
  }

  filled
}

// An odd number of blocks apart, the frames' samples don't compete for the same places in the
// cache.
fn frame_stride(blocks: Size) -> Size { (blocks | 1) * block_bytes }

// Fills a batch of the band that starts at pixel `first`, and returns how many pixels it gave.
fn Burst.fill(self, edit combined: Band, first: Size, batch: Batch, edit buffer: [u8]) -> Int {
  claim if succeeds { Frame.read_fully never failed }
  claim combined.size() == old combined.size()
  claim every files: Files {
    if succeeds and @is_in(files) {
      @has_filled(files, first, batch.runs, old combined, combined)
    }
  }

  stride = frame_stride(batch.blocks)
  @read(first, batch.runs, stride, edit buffer)
  var at = 0, filled = 0
  for _done, run in batch.runs {
    invariant at == start_of(batch.runs, _done) and combined.size() == old combined.size()
    invariant every files: Files {
      if @is_read(files, first, batch.runs, stride, buffer, @frames.size) {
        @has_filled(files, first, batch.runs[.._done], old combined, combined)
      }
    }

    spec before = combined
    filled += combined.fill(run, buffer[at..], stride, @recipe)
    prove every files: Files {
      if @is_read(files, first, batch.runs, stride, buffer, @frames.size) {
        @has_filled(files, first, batch.runs[.._done + 1], old combined, combined)
      }
    } by {
      run_has_its_samples(self, files, first, batch.runs, stride, buffer, _done)
      prove @has_filled(files, first, [run], before, combined)
      fills_add_up(self, files, first, batch.runs[.._done], [run], old combined, before, combined)
      prove batch.runs[.._done + 1] == batch.runs[.._done] + [run]
    }

    at += run.size() * block_bytes
  }

  filled
}

// Whether just the marked pixels of these runs have changed, each to what this burst gives.
spec fn Burst.has_filled(
  self,
  files: Files,
  first: Int,
  runs: [Run],
  before: Band,
  after: Band,
) -> Bool {
  every at in 0..before.size() {
    after.pixel(at)
      == if covers(runs, at / lanes) and before.pixel(at).count == 0 {
        @pixel(files, first + at)
      } else {
        before.pixel(at)
      }
  }
}

// The system is quicker at several reads of one file than at one read of several.
inline fn Burst.read(self, first: Size, runs: [Run], stride: Size, edit buffer: [u8]) {
  proved require blocks_in(runs) * block_bytes <= stride
  claim if succeeds { Frame.read_fully never failed }
  claim every files: Files {
    if succeeds and @is_in(files) { @is_read(files, first, runs, stride, buffer, @frames.size) }
  }

  for number, source in @frames {
    invariant every files: Files {
      if @is_in(files) { @is_read(files, first, runs, stride, buffer, number) }
    }

    spec before = buffer
    read_runs(source, first, runs, edit buffer.chunk(number, stride))
    proof other_frames_are_kept(before, buffer, stride, number)
  }
}

// Puts one frame's samples for the runs end to end.
inline fn read_runs(source: Frame, first: Size, runs: [Run], edit samples: [u8]) {
  claim if succeeds { Frame.read_fully never failed }
  claim every contents: List<u8> {
    if succeeds and source.holds(contents) {
      has_runs(samples, source, contents, first, runs, runs.size)
    }
  }

  var at = 0
  for _done, run in runs {
    invariant at == start_of(runs, _done)
    invariant every contents: List<u8> {
      if source.holds(contents) { has_runs(samples, source, contents, first, runs, _done) }
    }

    spec before = samples
    end = at + run.size() * block_bytes
    source.read_aligned(first + run.start * lanes, edit samples[at..end])
    prove every contents: List<u8> {
      if source.holds(contents) { has_runs(samples, source, contents, first, runs, _done + 1) }
    } by {
      one_more_run(before, samples, source, contents, first, runs, _done)
    }

    at = end
  }
}
