// Combines an expedition's frames a band at a time, on all cores, so no frame is ever held whole.
import cores
import tasks
import ./average { Rules }
import ./band { Band, Recipe, block_bytes }
import ./draft { Draft }
import ./exposure { Exposure }
import ./fits
import ./frame { Frame }
import ./network { Network, lanes }
import ./pgm { Header, Shape }
import ./plan

pub data Burst { exposure: Exposure, recipe: Recipe, frames: List<Frame> }

// The longest exposure comes first, and every frame has this shape.
pub type Stack { pub readonly shape: Shape, pub readonly bursts: List<Burst> }

pub fn open(folder: Path, listed: [plan.Burst], rules: Rules, black: u16) -> Stack {
  require listed.size > 0

  bursts = listed.map(burst => Burst {
    exposure: burst.exposure,
    recipe: Recipe { sorter: Network(burst.entries.size), rules, black, gain: burst.gain },
    frames: burst.entries.map(entry => frame.open(entry.path_in(folder), entry.offset)),
  })

  first = bursts[0].frames[0]
  for burst in bursts {
    for other in burst.frames { check_frame(other, first, rules) }
  }

  Stack { shape: first.header.shape, bursts }
}

fn check_frame(other: Frame, first: Frame, rules: Rules) {
  header = other.header
  if header.shape != first.header.shape or header.max_value != first.header.max_value {
    fail other.invalid("it's {describe(header)}, but {first.name()} is {describe(first.header)}")
  }

  // Otherwise, clipped values would pass for usable ones.
  if rules.saturation > header.max_value {
    fail other.invalid("its values stop at {header.max_value}, which is below --saturation")
  }
}

fn describe(header: Header) -> Text {
  "{header.shape.width}x{header.shape.height} with values up to {header.max_value}"
}

// Hands out the bands in order, and adds up how many pixels each burst gave.
locked port Progress = Tally { next_band, bands_started, add, totals }

type Tally { started: Size = 0, given: List<Int> }

fn Tally.next_band(edit self) -> Size { replace(edit @started, @started + 1) }

fn Tally.bands_started(self) -> Size { @started }

fn Tally.add(edit self, given: [Int]) {
  for at, pixels in given { @given[at] += pixels }
}

fn Tally.totals(self) -> List<Int> { @given }

// Writes the FITS file, and returns how many pixels each burst gave.
pub fn Stack.write(self, out: Draft) -> List<Int> {
  longest = @bursts[0]
  layout = fits.Layout { shape: @shape }
  for (at, bytes) in layout.framing(longest.exposure, longest.recipe.rules, longest.recipe.black) {
    out.write_at(at, bytes)
  }

  bands = @shape.area().ceil_div(@band_blocks() * lanes)
  workers = min(cores.count(), bands)
  sync_bands = sync_pixels / (@band_blocks() * lanes)
  with Progress = Tally { given: List.filled(@bursts.size, 0) } {
    cores.each(workers + Int(bands > sync_bands), core => {
      if core < workers { @write_bands(out, layout) } else { sync_early(out, bands, sync_bands) }
    })

    Progress.totals()
  }
}

// About 10 MB of output.
const sync_pixels = 1 << 20

// Has the disk store the output while the rest is worked out, so the save's own sync is short.
fn sync_early(out: Draft, bands: Int, sync_bands: Int) {
  var synced = 0
  loop {
    started = Progress.bands_started()
    if started >= bands { return }
    if started - synced >= sync_bands {
      out.sync()
      synced = started
    } else if tasks.sleep(500us) is not :woke {
      return
    }
  }
}

// One core's work. It takes bands until there are none left, and writes each to its place.
fn Stack.write_bands(self, out: Draft, layout: fits.Layout) {
  area = @shape.area()
  band_pixels = @band_blocks() * lanes
  var buffer = List.filled(@most_frames() * @band_blocks() * block_bytes, u8(0))
  var combined = Band(), given = List.filled(@bursts.size, 0)
  loop {
    first = Progress.next_band() * band_pixels
    if first >= area { break }
    pixels = min(band_pixels, area - first)
    @combine(first, pixels, edit combined, edit buffer, edit given)
    out.write_at(layout.picture_at(first), combined.picture[..8 * pixels])
    out.write_at(layout.map_at(first), combined.map[..2 * pixels])
  }

  Progress.add(given)
}

// A burst's samples for a band should fit in a core's cache, unless that makes each read too short
// to be worth its call.
fn Stack.band_blocks(self) -> Int { ((1 << 20) / (@most_frames() * block_bytes)).clamp(64, 1024) }

fn Stack.most_frames(self) -> Int {
  @bursts.map(burst => burst.frames.size).max() else panic("a stack has a burst")
}

// The longest exposure usually gives most of the picture, so the others are read only where they're
// needed.
fn Stack.combine(
  self,
  first: Size,
  pixels: Size,
  edit combined: Band,
  edit buffer: [u8],
  edit given: [Int],
) {
  combined.reset(pixels.ceil_div(lanes))
  for number, burst in @bursts {
    for run in combined.marked_runs() {
      frame_bytes = (run.end - run.start) * block_bytes
      edit samples = buffer[..burst.frames.size * frame_bytes]
      for at, source in burst.frames {
        source.read_aligned(first + run.start * lanes, edit samples.chunk(at, frame_bytes))
      }

      given[number] += combined.fill(run, samples, frame_bytes, burst.recipe)
    }
  }
}
