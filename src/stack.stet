// Combines an expedition's frames a band at a time, on all cores, so no frame is ever held whole.
import cores
import file_changes { Writer }
import ./average { Rules }
import ./band { Recipe, block_bytes }
import ./exposure { Exposure }
import ./fits
import ./frame { Frame }
import ./network { Network, lanes }
import ./pgm { Header, Shape }
import ./plan

pub data Burst { exposure: Exposure, recipe: Recipe, frames: List<Frame> }

// The longest exposure comes first, and every frame has this shape.
pub type Stack { pub readonly shape: Shape, pub readonly bursts: List<Burst> }

pub fn open(folder: Path, listed: [plan.Burst], rules: Rules, black: u16) -> Stack {
  require listed.size > 0

  bursts = listed.map(burst => Burst {
    exposure: burst.exposure,
    recipe: Recipe { sorter: Network(burst.entries.size), rules, black, gain: burst.gain },
    frames: burst.entries.map(entry => frame.open(entry.path_in(folder), entry.offset)),
  })

  first = bursts[0].frames[0]
  for burst in bursts {
    for other in burst.frames { check_frame(other, first, rules) }
  }

  Stack { shape: first.header.shape, bursts }
}

fn check_frame(other: Frame, first: Frame, rules: Rules) {
  header = other.header
  if header.shape != first.header.shape or header.max_value != first.header.max_value {
    fail other.invalid("it's {describe(header)}, but {first.name()} is {describe(first.header)}")
  }

  // Otherwise, clipped values would pass for usable ones.
  if rules.saturation > header.max_value {
    fail other.invalid("its values stop at {header.max_value}, which is below --saturation")
  }
}

fn describe(header: Header) -> Text {
  "{header.shape.width}x{header.shape.height} with values up to {header.max_value}"
}

// A band of the output, encoded, and how many of its pixels each burst gave.
data Piece { picture: List<u8>, map: List<u8>, given: List<Int> }

// The map follows the picture in the file, so it's held until the picture is done.
data Progress { writer: Writer, map: List<u8>, given: List<Int> }

// Writes the FITS file, and returns how many pixels each burst gave.
pub fn Stack.write(self, edit writer: Writer) -> List<Int> {
  longest = @bursts[0]
  writer.add(
    fits.picture_header(@shape, longest.exposure, longest.recipe.rules, longest.recipe.black)
  )

  area = @shape.area()
  band_pixels = @band_blocks() * lanes
  done = cores.fold(
    List.filled_by(area.ceil_div(band_pixels), at => at * band_pixels),
    :in_order,
    Progress { writer: writer.take(), map: [], given: List.filled(@bursts.size, 0) },
    first => @combine(first, min(band_pixels, area - first)),
    (edit progress, take piece) => {
      progress.writer.add(piece.picture)
      progress.map.extend(piece.map)
      for at, pixels in piece.given { progress.given[at] += pixels }
    },
  )

  writer = take done.writer
  writer.add(fits.padding(writer.position()))
  writer.add(fits.map_header(@shape))
  writer.add(done.map)
  writer.add(fits.padding(writer.position()))
  done.given
}

// A burst's samples for a band should fit in a core's cache, unless that makes each read too short
// to be worth its call.
fn Stack.band_blocks(self) -> Int { ((1 << 20) / (@most_frames() * block_bytes)).clamp(16, 256) }

fn Stack.most_frames(self) -> Int {
  @bursts.map(burst => burst.frames.size).max() else panic("a stack has a burst")
}

// The longest exposure usually gives most of the picture, so the others are read only where they're
// needed.
fn Stack.combine(self, first: Size, pixels: Size) -> Piece {
  var blocks = band.of_marked_blocks(pixels.ceil_div(lanes)), given = List<Int>()
  var buffer = List.filled(@most_frames() * blocks.size * block_bytes, u8(0))
  for burst in @bursts {
    var filled = 0
    for run in band.marked_runs(blocks) {
      frame_bytes = (run.end - run.start) * block_bytes
      edit samples = buffer[..burst.frames.size * frame_bytes]
      for at, source in burst.frames {
        source.read_aligned(first + run.start * lanes, edit samples.chunk(at, frame_bytes))
      }

      filled += band.fill(edit blocks[run.start..run.end], samples, burst.recipe)
    }

    given.push(filled)
  }

  Piece { picture: fits.picture_bytes(blocks, pixels), map: fits.map_bytes(blocks, pixels), given }
}
