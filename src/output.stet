// Works out the picture a band at a time, on all cores, and writes each band to its places in OUT
// and the preview. So no frame is ever held whole.
import cores
import tasks
import ./band { Band }
import ./combine
import ./division { Division }
import ./draft { Draft, Drafts }
import ./fits
import ./frame { Frame }
import ./group { frame_stride }
import ./network { lanes }
import ./preview
import ./stack { Stack }

// Fills and syncs the drafts, and returns how many pixels each burst gave.
pub fn write(frames: Stack, drafts: Drafts, division: Division) -> List<Int> {
  // Every frame is found unchanged, and nothing is read after that.
  claim if succeeds { frames.was_found_unchanged() }
  claim before Frame.read_fully { Frame.check_unchanged never called }

  out = FitsFile.start(drafts.out, frames)
  preview_file = drafts.preview.map(file => PreviewFile.start(file, frames))
  bands = frames.shape.area().ceil_div(division.band_blocks * lanes)
  with Progress = Tally { given: List.filled(frames.bursts.size, 0) } {
    cores.each(division.workers + Int(bands > division.sync_bands), core => {
      // No core ignores a failure of the disk, and `cores.each` fails if any core does.
      claim if succeeds { Draft.sync never failed }
      claim if succeeds { Draft.write_at never failed }
      claim if succeeds { Frame.read_fully never failed }

      if core < division.workers {
        write_bands(frames, out, preview_file, division)
      } else {
        sync_early(drafts.out, bands, division.sync_bands)
      }
    })

    // The wait for the disk has to come before the last checks of the frames and the output.
    drafts.sync()

    // A frame that changed between two reads would leave bands from both of its versions.
    frames.check_unchanged()
    Progress.totals()
  }
}

// One core's work. It takes bands until there are none left, and writes each to its place.
fn write_bands(frames: Stack, out: FitsFile, preview_file: PreviewFile?, division: Division) {
  claim if succeeds { Draft.write_at never failed }
  claim if succeeds { Frame.read_fully never failed }

  area = frames.shape.area()
  band_pixels = division.band_blocks * lanes
  var buffer = List.filled(frames.most_frames() * frame_stride(division.batch_blocks), u8(0))
  var combined = Band(), given = List.filled(frames.bursts.size, 0), greys = List<u8>()
  loop {
    first = Progress.next_band() * band_pixels
    if first >= area { break }
    pixels = min(band_pixels, area - first)
    combine.fill_band(
      frames.bursts,
      edit combined,
      first,
      pixels,
      division.batch_blocks,
      edit buffer,
      edit given,
    )
    out.write_band(combined, first, pixels)
    if preview_file is some(file) { file.write_band(combined, first, pixels, edit greys) }
  }

  Progress.add(given)
}

type FitsFile { file: Draft, layout: fits.Layout }

// Writes all but the pixels.
fn FitsFile.start(file: Draft, frames: Stack) -> FitsFile {
  layout = fits.Layout { shape: frames.shape }
  file.reserve(layout.map_at(frames.shape.area()))
  longest = frames.bursts[0]
  recipe = longest.lights.recipe
  totals = fits.Totals { darks: frames.total(:dark), flats: frames.total(:flat) }
  for (at, bytes) in layout.framing(longest.exposure, recipe.rules, recipe.black, totals) {
    file.write_at(at, bytes)
  }

  FitsFile { file, layout }
}

fn FitsFile.write_band(self, combined: Band, first: Size, pixels: Size) {
  @file.write_at(@layout.picture_at(first), combined.picture[..8 * pixels])
  @file.write_at(@layout.map_at(first), combined.map[..2 * pixels])
}

type PreviewFile { file: Draft, layout: preview.Layout }

// Writes all but the pixels.
fn PreviewFile.start(file: Draft, frames: Stack) -> PreviewFile {
  layout = preview.Layout(frames.shape)
  file.reserve(layout.grey_at(frames.shape.area()))
  file.write_at(0, layout.header)
  PreviewFile { file, layout }
}

// `greys` is room to work in.
fn PreviewFile.write_band(self, combined: Band, first: Size, pixels: Size, edit greys: List<u8>) {
  greys.grow_to(pixels, 0)
  preview.shade(combined.picture[..8 * pixels], edit greys[..pixels])
  @file.write_at(@layout.grey_at(first), greys[..pixels])
}

// Has the disk store the output while the rest is worked out, so the last sync is short.
fn sync_early(out: Draft, bands: Int, sync_bands: Int) {
  claim if succeeds { Draft.sync never failed }

  var synced = 0
  loop {
    started = Progress.bands_started()
    if started >= bands { return }
    if started - synced >= sync_bands {
      out.sync()
      synced = started
    } else if tasks.sleep(500us) is not :woke {
      return
    }
  }
}

// Hands out the bands in order, and adds up how many pixels each burst gave.
locked port Progress = Tally { next_band, bands_started, add, totals }

type Tally { started: Size = 0, given: List<Int> }

fn Tally.next_band(edit self) -> Size { replace(edit @started, @started + 1) }

fn Tally.bands_started(self) -> Size { @started }

fn Tally.add(edit self, given: [Int]) {
  for at, pixels in given { @given[at] += pixels }
}

fn Tally.totals(self) -> List<Int> { @given }
