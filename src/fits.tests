const shape = Shape { width: 6000, height: 4000 }

// Returns each card without its comment.
fn cards_of(text: Str) -> List<Text> {
  expect text.size == 2880
  cards = List.filled_by(36, at => Text(text[80 * at..80 * at + 80].cut('/').0.trim_end()))
  cards.filter(line => not line.is_empty())
}

fn header_for(seconds: Str, totals: Totals = Totals {}) -> Text {
  longest = Exposure.read(seconds) else panic("that's an exposure")
  picture_header(shape, longest, Rules { saturation: 16_000, trim: 2, min_frames: 3 }, 512, totals)
}

test "the picture's header has the standard's layout" {
  expect cards_of(header_for("2")) == [
    "SIMPLE  =                    T",
    "BITPIX  =                   64",
    "NAXIS   =                    2",
    "NAXIS1  =                 6000",
    "NAXIS2  =                 4000",
    "EXTEND  =                    T",
    "BSCALE  =           0.00390625",
    "BLANK   = -9223372036854775808",
    "BUNIT   = 'adu     '",
    "ROWORDER= 'TOP-DOWN'",
    "EXPTIME =                  2.0",
    "BLACKLEV=                  512",
    "SATLEVEL=                16000",
    "TRIM    =                    2",
    "MINFRAME=                    3",
    "END",
  ]
}

test "either kind of set adds both totals to the picture's header" {
  (darks, flats) = each((7, 0), (0, 3), (7, 3))
  expect cards_of(header_for("2", Totals { darks, flats }))
    == cards_of(header_for("2"))[..15]
      + ["NDARKS  =                    {darks}", "NFLATS  =                    {flats}", "END"]
}

test "the map's header has the standard's layout" {
  expect cards_of(map_header(shape)) == [
    "XTENSION= 'IMAGE   '",
    "BITPIX  =                   16",
    "NAXIS   =                    2",
    "NAXIS1  =                 6000",
    "NAXIS2  =                 4000",
    "PCOUNT  =                    0",
    "GCOUNT  =                    1",
    "EXTNAME = 'FRAMES  '",
    "ROWORDER= 'TOP-DOWN'",
    "END",
  ]
}

test "an exposure with many digits stays within its card" {
  seconds = each("1/7", "1/700000", "0.000000001/700000", "1000000/0.000000007")
  expect cards_of(header_for(seconds))[11] == "BLACKLEV=                  512"
}

expect [2880, 2881, 5759].map(written => padding(written).size) == [0, 2879, 1]

test "the framing and the pixels fill the file, with no gap or overlap" {
  area = each(1, 359, 360, 361, 1440)
  layout = Layout { shape: Shape { width: area, height: 1 } }
  longest = Exposure.read("1") else panic("that's an exposure")
  framing = layout.framing(longest, Rules { saturation: 9, trim: 1, min_frames: 1 }, 0, Totals {
    darks: each(0, 3),
  })

  expect framing.map(((at, bytes)) => (at, at + bytes.size)) == [
    (0, layout.picture_at(0)),
    (layout.picture_at(area), layout.map_at(0)),
    (layout.map_at(area), layout.map_at(area).round_up(2880)),
  ]
}
