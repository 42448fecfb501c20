// The header of a binary PGM file. The samples follow it row by row, from the top left.
must not panic

// Every such file begins with this.
const magic = "P5"

// A pixel's position has to fit an i32, as a frame's offset does.
const max_side = (1 << 31) - 1
pub type Side = Int where 1 <= it <= max_side

pub data Shape { width: Side, height: Side }

pub fn Shape.area(self) -> Int { @width * @height }

// `size` is the header's own, in bytes.
pub data Header { shape: Shape, max_value: u16, size: Size }

// A sample of two bytes is big-endian.
pub fn Header.sample_bytes(self) -> Int {
  if @max_value < 256 { 1 } else { 2 }
}

pub fn Header.file_size(self) -> i128 { i128(@shape.area()) * @sample_bytes() + @size }

pub table Problem | message: Str {
  not_pgm         | "it isn't a binary PGM file, which begins with P5"
  cut_short       | "it ends inside its header"
  bad_width       | "its width isn't a number from 1 to 2147483647"
  bad_height      | "its height isn't a number from 1 to 2147483647"
  bad_max_value   | "its largest value isn't a number from 1 to 65535"
}

const blank = ascii_set(" \t\n\r\u{b}\u{c}")
const line_end = ascii_set("\n\r")
const word_end = ascii_set(" \t\n\r\u{b}\u{c}#")

// Takes the start of a file, and fails with `cut_short` if it needs more of it.
pub fn parse_header(bytes: [u8]) -> Header {
  if not (bytes.starts_with(magic) or magic.bytes.starts_with(bytes)) { fail Problem.not_pgm }

  var reader = Reader { rest: bytes }
  if reader.word() != magic.bytes { fail Problem.not_pgm }
  width = number_in(reader.word(), max_side) else fail Problem.bad_width
  height = number_in(reader.word(), max_side) else fail Problem.bad_height
  max_value = number_in(reader.word(), 65_535) else fail Problem.bad_max_value

  // Just one more separator belongs to the header, since the first sample may look like a blank.
  reader.skip_separator()
  size = bytes.size - reader.rest.size
  Header { shape: Shape { width, height }, max_value: u16(max_value), size }
}

fn number_in(word: [u8], largest: Int) -> Int? {
  number = try word.parse_digits(10)
  if 1 <= number <= largest { Int(number) } else { none }
}

type Reader { rest: [u8] }

fn Reader.word(edit self) -> List<u8> {
  while @rest.first() is some(byte) and word_end.has(byte) { @skip_separator() }
  end = @rest.find_in(word_end) else fail Problem.cut_short
  word = copy @rest[..end]
  @rest = @rest[end..]
  word
}

// A separator is a blank, or a comment and the end of its line.
fn Reader.skip_separator(edit self) {
  ending = if @rest.starts_with("#") { line_end } else { blank }
  last = @rest.find_in(ending) else fail Problem.cut_short
  @rest = @rest[last + 1..]
}
