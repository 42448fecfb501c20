// An open frame, whose samples are read a stretch at a time.
import io
import ./pgm { Header }
import ./shift { Offset }

pub type Frame { file: io.File, pub readonly header: Header, offset: Offset }

pub data Invalid { file: Text, message: Text }

// Checks the file's size too, since a stretch that's never needed is never read.
pub fn open(path: Path, offset: Offset) -> Frame {
  file = io.open(path)
  header = read_header(file)
  size = file.size()
  if size != header.file_size() {
    message = "it has {size} bytes, but its header calls for {header.file_size()}"
    fail Invalid { file: file.name, message }
  }

  Frame { file, header, offset }
}

pub fn Frame.name(self) -> Str { @file.name }

pub fn Frame.invalid(self, message: Str) -> Invalid { Invalid { file: @file.name, message } }

// Comments can make a header any length.
fn read_header(file: io.File) -> Header {
  var wanted = 256
  loop {
    var bytes = List.filled(wanted, u8(0))
    size = file.read_at(0, edit bytes)
    return pgm.parse_header(bytes[..size]) catch problem {
      if problem is not :cut_short or size < wanted {
        fail Invalid { file: file.name, message: problem.message }
      }

      wanted *= 2
      continue
    }
  }
}

// Fills `samples` as `shift.align` does.
pub fn Frame.read_aligned(self, first: Size, edit samples: [u8]) {
  shift.align(@header.shape, @offset, first, edit samples, (start, edit into) => {
    at = @header.size + start * @header.sample_bytes()
    if @header.sample_bytes() == 2 {
      @read_fully(at, edit into)
    } else {
      var narrow = List.filled(into.size / 2, u8(0))
      @read_fully(at, edit narrow)
      widen(narrow, edit into)
    }
  })
}

// The handle's read blocks, which is quicker than letting other tasks run when there are none.
fn Frame.read_fully(self, at: Int, edit into: [u8]) {
  size = @file.handle.read(at, edit into) catch reason { fail @file.error(reason) }
  if size < into.size { fail @file.error(:changed) }
}

simd fn widen(narrow: [u8], edit wide: [u8]) {
  require wide.size == 2 * narrow.size

  for at, sample in narrow { wide.store_be16(2 * at, sample) }
}
