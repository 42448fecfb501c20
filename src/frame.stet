// An open frame, whose samples are read a stretch at a time.
import io
import system
import ./average
import ./model
import ./network
import ./pgm { Header }
import ./shift { Offset }

pub type Frame {
  file: io.File,
  pub readonly stat: io.Stat,  // This is from when the file was opened.
  pub readonly header: Header,
  offset: Offset,
}

pub data Invalid { file: Text, message: Text }

// Checks the file's size too, since a stretch that's never needed is never read.
pub fn open(path: Path, offset: Offset) -> Frame {
  file = io.open(path)
  stat = file.stat()
  header = read_header(file)
  if stat.size != header.file_size() {
    message = "it has {stat.size} bytes, but its header calls for {header.file_size()}"
    fail Invalid { file: file.name, message }
  }

  Frame { file, stat, header, offset }
}

pub fn Frame.name(self) -> Str { @file.name }

pub fn Frame.shift(self) -> Int {
  // It leads from a pixel of the picture to where the frame's value for it was on the sensor.
  claim every pixel: Size {
    if model.source(@header.shape, @offset, pixel) is some(position) { position == pixel + result }
  }

  @offset.distance(@header.shape)
}

pub fn Frame.invalid(self, message: Str) -> Invalid { Invalid { file: @file.name, message } }

// Fails if the file has been written to since it was opened, as far as its size and time show.
pub fn Frame.check_unchanged(self) {
  claim if succeeds {
    any io.File.stat(file) returned now {
      file.name == @file.name and now.size == @stat.size and now.modified == @stat.modified
    }
  }

  now = @file.stat()
  if now.size != @stat.size or now.modified != @stat.modified { fail @file.error(:changed) }
}

pub spec fn Frame.was_found_unchanged(self) -> Bool {
  any Frame.check_unchanged(frame) returned _ {
    frame.file.name == @file.name and frame.stat == @stat
  }
}

// Comments can make a header any length.
fn read_header(file: io.File) -> Header {
  var wanted = 256
  loop {
    var bytes = List.filled(wanted, u8(0))
    size = file.read_at(0, edit bytes)
    return pgm.parse_header(bytes[..size]) catch problem {
      if problem is not :cut_short or size < wanted {
        fail Invalid { file: file.name, message: problem.message }
      }

      wanted *= 2
      continue
    }
  }
}

// Whether every read of the frame so far has agreed with these contents of its file.
pub spec fn Frame.holds(self, contents: [u8]) -> Bool {
  every Frame.read_fully(frame, at, into) returned _ {
    frame.file.name != @file.name or appears_at(contents, into, at)
  }
}

// What the frame has for a pixel of the picture, if its file has these contents.
pub spec fn Frame.value_at(self, contents: [u8], pixel: Int) -> u16 {
  source = model.source(@header.shape, @offset, pixel) else return average.outside
  model.sample(contents, @header, source)
}

// Rule 1. A frame that doesn't cover a pixel might as well not be there.
pub proof fn outside_positions_are_ignored(
  earlier: [u16],
  frame: Frame,
  contents: [u8],
  pixel: Size,
  later: [u16],
  rules: average.Rules,
) {
  require earlier.size + later.size < network.max_inputs
  require model.source(frame.header.shape, frame.offset, pixel) is none
  claim model.kept(earlier + [frame.value_at(contents, pixel)] + later, rules)
    == model.kept(earlier + later, rules)

  // No saturation level is above the value that stands for it.
  model.saturated_values_are_ignored(earlier, average.outside, later, rules)
}

// Fills `samples` as `shift.align` does.
pub fn Frame.read_aligned(self, first: Size, edit samples: [u8]) {
  claim never uses files except [files.read]
  claim every contents: List<u8> {
    if succeeds and @holds(contents) {
      every i in 0..samples.size / 2 { samples.load_be16(2 * i) == @value_at(contents, first + i) }
    }
  }

  shift.align(@header.shape, @offset, first, edit samples, (start, edit into) => {
    at = @header.size + start * @header.sample_bytes()
    if @header.sample_bytes() == 2 {
      @read_fully(at, edit into)
    } else {
      var narrow = List.filled(into.size / 2, u8(0))
      @read_fully(at, edit narrow)
      widen(narrow, edit into)
    }
  })
}

// The handle's read blocks, which is quicker than letting other tasks run when there are none.
fn Frame.read_fully(self, at: Int, edit into: [u8]) {
  claim if succeeds {
    any system.OpenFile.read(_, from, bytes) returned size {
      from == at and bytes == into and size >= into.size
    }
  }

  size = @file.handle.read(at, edit into) catch reason { fail @file.error(reason) }
  if size < into.size { fail @file.error(:changed) }
}

simd fn widen(narrow: [u8], edit wide: [u8]) {
  require wide.size == 2 * narrow.size
  claim every at in 0..narrow.size { wide.load_be16(2 * at) == narrow[at] }

  for at, sample in narrow { wide.store_be16(2 * at, sample) }
}
