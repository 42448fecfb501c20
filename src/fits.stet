// The output: a FITS file with the picture as its primary image, and the map as an extension. Each
// is a header, then big-endian integers row by row, and then padding.
import ./average { Rules }
import ./exposure { Exposure }
import ./pgm { Shape }

pub const record_bytes = 2880
const card_bytes = 80

// Where everything goes in the file, so that bands can be written in any order.
pub data Layout { shape: Shape }

pub fn Layout.picture_at(self, pixel: Int) -> Int { record_bytes + 8 * pixel }

pub fn Layout.map_at(self, pixel: Int) -> Int {
  @picture_at(@shape.area()).round_up(record_bytes) + record_bytes + 2 * pixel
}

// How many darks and flats are listed.
pub data Totals { darks: Int = 0, flats: Int = 0 }

// Returns all of the file but its pixels, as pieces and their positions.
pub fn Layout.framing(
  self,
  longest: Exposure,
  rules: Rules,
  black: u16,
  totals: Totals,
) -> List<(Int, List<u8>)> {
  picture_end = @picture_at(@shape.area())
  map_end = @map_at(@shape.area())
  [
    (0, picture_header(@shape, longest, rules, black, totals).into_bytes()),
    (picture_end, concat([padding(picture_end), map_header(@shape)])),
    (map_end, padding(map_end)),
  ]
}

fn picture_header(
  shape: Shape,
  longest: Exposure,
  rules: Rules,
  black: u16,
  totals: Totals,
) -> Text {
  header(
    [card("SIMPLE", "T", "a standard FITS file")]
      + axes(64, shape)
      + [
        card("EXTEND", "T", "the map of frame counts follows"),
        card("BSCALE", real(1.0 / F64(average.fractions)), "sensor counts for each stored unit"),
        card("BLANK", "{exposure.marked}", "too few usable values"),
        text_card("BUNIT", "adu", "sensor counts above the black level"),
        text_card("ROWORDER", "TOP-DOWN", "as in the frames"),
        card("EXPTIME", real(longest.seconds()), "every pixel is scaled to these seconds"),
        card("BLACKLEV", "{black}", "subtracted from each average"),
        card("SATLEVEL", "{rules.saturation}", "values from this one up were discarded"),
        card("TRIM", "{rules.trim}", "values dropped at each end"),
        card("MINFRAME", "{rules.min_frames}", "fewest values in an average"),
      ]
      + totals.cards()
  )
}

fn Totals.cards(self) -> List<Text> {
  if @darks == 0 and @flats == 0 { return [] }
  [card("NDARKS", "{@darks}", "darks listed"), card("NFLATS", "{@flats}", "flats listed")]
}

// Whether a file that starts with these bytes is a result, even one that's since been edited.
pub fn is_result(start: [u8]) -> Bool {
  claim result
    == (start.size >= 2880
      and (every at in 0..2880 { 32 <= start[at] <= 126 })
      and start.starts_with("SIMPLE  = ")
      and has_card(start, "SATLEVEL= ")
      and has_card(start, "MINFRAME= "))

  record = start.slice(0, record_bytes) else return false
  record.all(byte => byte is ' '..='~')
    and start.starts_with("SIMPLE  = ")
    and includes_card(start, "SATLEVEL= ")
    and includes_card(start, "MINFRAME= ")
}

// Whether one of the first 36 cards begins this way, with no END before it.
spec fn has_card(start: [u8], key: [u8]) -> Bool {
  any at in 0..36 {
    start[80 * at..].starts_with(key)
      and every earlier in 0..at { not start[80 * earlier..].starts_with("END     ") }
  }
}

fn includes_card(start: [u8], key: [u8]) -> Bool {
  require start.size >= record_bytes
  claim result == has_card(start, key)

  for at in 0..record_bytes / card_bytes {
    rest = start[card_bytes * at..]
    if rest.starts_with(key) { return true }
    if rest.starts_with("END     ") { break }
  }

  false
}

fn map_header(shape: Shape) -> Text {
  header(
    [text_card("XTENSION", "IMAGE", "frames averaged for each pixel")] + axes(16, shape) + [
      card("PCOUNT", "0", "no extra parameters"),
      card("GCOUNT", "1", "one image"),
      text_card("EXTNAME", "FRAMES", "0 where the picture is blank"),
      text_card("ROWORDER", "TOP-DOWN", "as in the frames"),
    ]
  )
}

// Returns the zeros that end a record, for a file that has `written` bytes so far.
fn padding(written: Size) -> List<u8> {
  List.filled(written.round_up(record_bytes) - written, u8(0))
}

fn header(cards: [Text]) -> Text { (cards.join("") + "END").pad_end(record_bytes) }

fn axes(bits: Int, shape: Shape) -> List<Text> {
  [
    card("BITPIX", "{bits}", "signed integers"),
    card("NAXIS", "2", "a flat image"),
    card("NAXIS1", "{shape.width}", "width"),
    card("NAXIS2", "{shape.height}", "height"),
  ]
}

fn card(key: Str, value: Str, comment: Str) -> Text {
  "{key.pad_end(8)}= {value.pad_start(20)} / {comment}".pad_end(card_bytes)
}

// FITS puts text at the left of its field, and pads it to eight characters.
fn text_card(key: Str, text: Str, comment: Str) -> Text {
  card(key, "'{text.pad_end(8)}'".pad_end(20), comment)
}

// A FITS real has a decimal point, or an exponent with a capital E.
fn real(number: F64) -> Text {
  text = "{number}".upper_ascii()
  if text.has('.') or text.has('E') { text } else { text + ".0" }
}
