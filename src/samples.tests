// Makes the tests' input files, and turns an output file into its pixels.
import ./pgm { Shape }
import ./plain { Pixel, Shot }

// The files of an expedition's folder, by their names.
pub type Folder = Map<Text, List<u8>>

const all_columns = "file,exposure,dx,dy,kind"

// Takes each line of frames.csv, with the file that it names. A blank line names none.
fn folder_of(heading: Str, frames: [(Text, List<u8>)]) -> Folder {
  var folder = Folder(), list = "{heading}\n"
  for (line, contents) in frames {
    list.add("{line}\n")
    name = line.cut(',').0.replace("./", "")
    if not name.is_blank() { folder[name] = contents }
  }

  folder["frames.csv"] = list.into_bytes()
  folder
}

// Frames of one row, each from its line of frames.csv and its samples as characters.
pub fn from_rows(frames: [(Str, Str)], heading: Str = all_columns) -> Folder {
  folder_of(heading, frames.map(((line, values)) => {
    (Text(line), "P5 {values.size} 1 255\n{values}".into_bytes())
  }))
}

// Names the frames 0.pgm, 1.pgm and so on.
pub fn from_shots(shots: [Shot], shape: Shape, max_value: Int = 4095) -> Folder {
  folder_of(all_columns, List.filled_by(shots.size, at => {
    shot = shots[at]
    line = "{at}.pgm,{shot.millis}/1000,{shot.offset.dx},{shot.offset.dy},{shot.kind.name}"
    (line, pgm_bytes(shot, shape, max_value))
  }))
}

fn pgm_bytes(shot: Shot, shape: Shape, max_value: Int) -> List<u8> {
  var bytes = "P5 {shape.width} {shape.height} {max_value}\n".into_bytes()
  for sample in shot.samples {
    if max_value < 256 { bytes.push(u8(sample)) } else { bytes.put_be16(sample) }
  }

  bytes
}

pub fn fits_header(cards: [Text]) -> Text {
  cards.map(card => card.pad_end(80)).join("").pad_end(2880)
}

pub fn earlier_result() -> Text {
  fits_header(["SIMPLE  = T", "SATLEVEL= 255", "MINFRAME= 1", "END"])
}

pub fn pixels_in(bytes: [u8], area: Int) -> List<Pixel> {
  map = 2880 + (8 * area).round_up(2880) + 2880
  expect bytes.starts_with("SIMPLE") and bytes[map - 2880..].starts_with("XTENSION")
  expect bytes.size == map + (2 * area).round_up(2880)
  List.filled_by(area, at => {
    stored = bytes.load_be64(2880 + 8 * at)
    Pixel {
      value: if stored == 1 << 63 { none } else { Int.wrap(stored) },
      count: bytes.load_be16(map + 2 * at),
    }
  })
}

pub fn preview_bytes(shape: Shape, greys: [u8]) -> List<u8> {
  concat(["P5\n# Eclipse Frame Stacker preview\n{shape.width} {shape.height}\n255\n", greys])
}

pub fn earlier_preview() -> List<u8> { preview_bytes(Shape { width: 2, height: 1 }, "AB") }

// The preview that belongs with an output file.
pub fn preview_of(output: [u8], shape: Shape) -> List<u8> {
  preview_bytes(shape, pixels_in(output, shape.area()).map(pixel => plain.grey(pixel.value)))
}
