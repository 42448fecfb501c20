// Reads frames.csv, which gives each frame's file, kind, exposure time and offset.
import csv
import ./exposure { Exposure }
import ./shift { Offset }

pub data Entry { file: Text, offset: Offset }

pub fn Entry.path_in(self, folder: Path) -> Path {
  folder.inside(plain_name(@file)) else fail Invalid {
    message: "\"{@file}\" isn't a path inside the folder, such as a.pgm or long/a.pgm",
  }
}

// Drops each ./ that starts the name or follows a slash.
fn plain_name(file: Str) -> Text {
  (folders, some(name)) = file.cut_last('/') else return file
  (folders.split('/').filter(folder => folder != ".") + [name]).join("/")
}

pub table Kind | group_name: Str {
  light        | "a burst"
  dark         | "a set of darks"
  flat         | "a set of flats"
}

pub data Row { line: Int, kind: Kind, exposure: Exposure, entry: Entry }

pub data Invalid { message: Text }

pub fn at_line(line: Int, message: Str) -> Invalid {
  Invalid { message: "{message}, on line {line}" }
}

// Passes on each frame as it's read, so that the first mistake in the list is the one reported.
pub fn each_row(text: Str, handle: fn(take Row) fails Invalid) {
  read_rows(to_strict_csv(text), handle) catch e {
    match e {
      Invalid(invalid) => fail invalid
      csv.ParseError(error) => fail Invalid { message: "{error}" }
      csv.RecordError(error) => fail Invalid { message: "{error}" }
    }
  }
}

data Cells { file: Text, exposure: Text, dx: i32?, dy: i32?, kind: Text? }
Cells is csv.Csv

const known_columns: List<Text> = csv.column_names<Cells>()

fn read_rows(strict: Str, handle: fn(take Row) fails Invalid) {
  check_rows_are_lines(strict)
  var reader = csv.named_reader(strict, ',')
  var files = Set<Text>()
  reader.rename_columns(column_name)
  while reader.next() {
    line = reader.line
    if not reader.names.has("kind") { check_no_kind_is_ignored(reader) }
    cells = reader.decode<Cells>(csv.RecordOptions { allow_missing: ["kind"], trim_cells: true })
    kind = Kind.from_name(cells.kind else "light")
      else fail at_line(line, "the kind has to be light, dark or flat")
    offset = cells.offset(kind, line)
    time = Exposure.read(cells.exposure)
      else fail at_line(line, "the exposure has to be seconds, such as 2, 0.004 or 1/250")

    // A speck in a frame that counted twice would survive the trimming.
    if not files.add(plain_name(cells.file)) { fail at_line(line, "{cells.file} is listed twice") }
    handle(Row { line, kind, exposure: time, entry: Entry { file: cells.file, offset } })
  }
}

// Other columns keep their capitals, so `note` and `Note` can both be there.
fn column_name(heading: Str) -> Text {
  name = heading.trim()
  if known_columns.has(name.lower_ascii()) { name.lower_ascii() } else { name }
}

// Without a kind column every frame is a light, even one that another column calls a dark.
fn check_no_kind_is_ignored(reader: csv.Reader) {
  for at, cell in reader.row {
    word = cell.trim()
    if word.lower_ascii() is "dark" | "flat" and not known_columns.has(reader.names[at]) {
      fail at_line(reader.line, "it needs a kind column, since a cell says {word}")
    }
  }
}

fn Cells.offset(self, kind: Kind, line: Int) -> Offset {
  if kind is :light {
    return Offset {
      dx: @dx else fail at_line(line, "dx: is empty, but must be a whole number"),
      dy: @dy else fail at_line(line, "dy: is empty, but must be a whole number"),
    }
  }

  if (@dx else 0) != 0 or (@dy else 0) != 0 {
    fail at_line(line, "a {kind.name} has no offset, so its dx and dy have to be 0 or empty")
  }

  Offset { dx: 0, dy: 0 }
}

// Empties the lines of only commas and spaces, and drops the spaces around quoted cells. Each line
// keeps its number.
fn to_strict_csv(text: Str) -> Text {
  lines = text.trim_prefix("\u{feff}").lines().map(line => {
    if line.split(',').all(cell => cell.is_blank()) { "" } else { line }
  })

  csv.repair(lines.join("\n"), ',', csv.Leniency { trim_around_quotes: true })
}

// CSV lets a quoted cell span lines, but then two ditto marks swallow the frames between them. So
// each line has to be a row by itself.
fn check_rows_are_lines(strict: Str) {
  for at, line in strict.lines() {
    spans_lines = has_cell_that_spans_lines(line) catch e {
      fail csv.ParseError { ..e, line: at + 1 }
    }

    if spans_lines {
      fail at_line(at + 1, "a quote isn't closed, and a cell can't span lines")
    }
  }
}

fn has_cell_that_spans_lines(line: Str) -> Bool {
  if not line.has('"') { return false }
  _ = csv.rows(line, ',') catch csv.ParseError { kind: :unclosed_quote, .. } { return true }

  // A lone CR is only accepted in quotes, and some programs end their lines with one.
  line.has('\r')
}
