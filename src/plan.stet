// The list of frames, which gives each one's kind, exposure time and offset.
import csv
import ./exposure { Exposure, Gain }
import ./network
import ./shift { Offset }

pub data Entry { file: Text, offset: Offset }

pub fn Entry.path_in(self, folder: Path) -> Path {
  folder.inside(plain_name(@file)) else fail Invalid {
    message: "\"{@file}\" isn't a path inside the folder, such as a.pgm or long/a.pgm",
  }
}

// Drops each ./ that starts the name or follows a slash.
fn plain_name(file: Str) -> Text {
  (folders, some(name)) = file.cut_last('/') else return file
  (folders.split('/').filter(folder => folder != ".") + [name]).join("/")
}

pub table Kind | group: Str {
  light        | "a burst"
  dark         | "a set of darks"
  flat         | "a set of flats"
}

// All the frames of one kind with one exposure time.
pub data Burst { kind: Kind, exposure: Exposure, gain: Gain, entries: List<Entry> }

// The bursts are the lights, and the sets are the rest, which are never scaled.
pub data Plan { bursts: List<Burst>, sets: List<Burst> }

pub fn Plan.entries(self) -> List<Entry> { (@bursts + @sets).flat_map(burst => burst.entries) }

// Fails if the trim would leave nothing of a set.
pub fn Plan.check_trim(self, trim: network.InputCount) {
  set = @sets.first_where(set => set.entries.size <= 2 * trim) else return
  fail Invalid {
    message: "{set.kind.group} needs {2 * trim + 1} frames with --trim {trim},"
      + " but the one of {set.exposure.text()} s has {set.entries.size}",
  }
}

spec fn Plan.has_darks_for(self, time: Exposure) -> Bool {
  any set in @sets { set.kind is :dark and set.exposure == time }
}

// Returns the level for exposures without darks. Darks take the sensor's level out of their own
// exposure, so a default of 0 would leave it in just the others.
pub fn Plan.black_level(self, given: u16?) -> u16 {
  claim if succeeds { result == (given else 0) }
  claim succeeds
    == (given is not none
      or (every set in @sets { set.kind is not :dark })
      or (every shot in @bursts + @sets { @has_darks_for(shot.exposure) }))

  if given is some(level) { return level }
  dark_times = Set.of(@sets.filter_map(set => if set.kind is :dark { set.exposure } else { none }))
  if dark_times.is_empty() { return 0 }
  for shot in @bursts + @sets {
    if not dark_times.has(shot.exposure) {
      fail Invalid {
        message: "it lists darks, but none for the {shot.kind.name}s of {shot.exposure.text()} s,"
          + " so --black has to be given",
      }
    }
  }

  0
}

pub data Invalid { message: Text }

data Line { file: Text, exposure: Text, dx: i32?, dy: i32?, kind: Text? }
Line is csv.Csv

const known_columns: List<Text> = csv.column_names<Line>()

// Returns at least one burst, with the longest exposure first.
pub fn parse(text: Str) -> Plan {
  claim if succeeds { result.bursts.size > 0 }
  claim if succeeds {
    every j in 0..result.bursts.size {
      every i in 0..j {
        not result.bursts[j].exposure.is_longer_than(result.bursts[i].exposure)
      }
    }
  }

  claim if succeeds {
    every burst in result.bursts {
      burst.exposure.has_gain(result.bursts[0].exposure, burst.gain)
    }
  }

  groups = group_frames(text) catch e {
    match e {
      Invalid(invalid) => fail invalid
      csv.ParseError(error) => fail Invalid { message: "{error}" }
      csv.RecordError(error) => fail Invalid { message: "{error}" }
    }
  }

  if groups.is_empty() { fail Invalid { message: "it lists no frames" } }

  var exposures = List<Exposure>(), sets = List<Burst>()
  for (kind, time), entries in groups {
    if kind is :light {
      exposures.push(time)
    } else {
      sets.push(Burst { kind, exposure: time, gain: exposure.unit_gain, entries })
    }
  }

  exposures.sort_with((a, b) => a.is_longer_than(b))
  longest = exposures.first() else fail Invalid { message: "it lists no lights" }
  bursts = exposures.map(time => {
    gain = time.gain_to(longest) else fail Invalid {
      message: "{longest.text()} s is over {exposure.max_ratio} times as long as {time.text()} s",
    }

    Burst { kind: :light, exposure: time, gain, entries: groups[(:light, time)] }
  })

  check_times(sets, Set.of(exposures))
  Plan { bursts, sets }
}

fn check_times(sets: [Burst], burst_times: Set<Exposure>) {
  flat_times = sets.filter_map(set => if set.kind is :flat { set.exposure } else { none })
  if flat_times is [one, other, ..] {
    fail Invalid {
      message: "the flats have different exposure times, {one.text()} s and {other.text()} s",
    }
  }

  for set in sets {
    if not (burst_times.has(set.exposure) or flat_times.has(set.exposure)) {
      fail Invalid {
        message: "it lists darks of {set.exposure.text()} s, but no lights or flats of that time",
      }
    }
  }
}

fn group_frames(text: Str) -> Map<(Kind, Exposure), List<Entry>> {
  strict = to_strict_csv(text)
  check_rows_are_lines(strict)
  var reader = csv.named_reader(strict, ',')
  var groups = Map<(Kind, Exposure), List<Entry>>()
  var files = Set<Text>()
  reader.rename_columns(column_name)
  while reader.next() {
    if not reader.names.has("kind") { check_no_kind_is_ignored(reader) }
    line = reader.decode<Line>(csv.RecordOptions { allow_missing: ["kind"], trim_cells: true })
    kind = Kind.from_name(line.kind else "light")
      else fail at_line(reader.line, "the kind has to be light, dark or flat")
    offset = line.offset(kind, reader.line)
    time = Exposure.read(line.exposure)
      else fail at_line(reader.line, "the exposure has to be seconds, such as 2, 0.004 or 1/250")

    // A speck in a frame that counted twice would survive the trimming.
    if not files.add(plain_name(line.file)) {
      fail at_line(reader.line, "{line.file} is listed twice")
    }

    edit entries = groups.get_or_insert((kind, time), [])
    if entries.size == network.max_inputs {
      fail at_line(reader.line, "{kind.group} can have at most {network.max_inputs} frames")
    }

    entries.push(Entry { file: line.file, offset })
  }

  groups
}

// Other columns keep their capitals, so `note` and `Note` can both be there.
fn column_name(heading: Str) -> Text {
  name = heading.trim()
  if known_columns.has(name.lower_ascii()) { name.lower_ascii() } else { name }
}

// Without a kind column every frame is a light, even one that another column calls a dark.
fn check_no_kind_is_ignored(reader: csv.Reader) {
  for at, cell in reader.row {
    word = cell.trim()
    if word.lower_ascii() is "dark" | "flat" and not known_columns.has(reader.names[at]) {
      fail at_line(reader.line, "it needs a kind column, since a cell says {word}")
    }
  }
}

fn Line.offset(self, kind: Kind, number: Int) -> Offset {
  if kind is :light {
    return Offset {
      dx: @dx else fail at_line(number, "dx: is empty, but must be a whole number"),
      dy: @dy else fail at_line(number, "dy: is empty, but must be a whole number"),
    }
  }

  if (@dx else 0) != 0 or (@dy else 0) != 0 {
    fail at_line(number, "a {kind.name} has no offset, so its dx and dy have to be 0 or empty")
  }

  Offset { dx: 0, dy: 0 }
}

// Empties the lines of only commas and spaces, and drops the spaces around quoted cells. Each line
// keeps its number.
fn to_strict_csv(text: Str) -> Text {
  lines = text.trim_prefix("\u{feff}").lines().map(line => {
    if line.split(',').all(cell => cell.is_blank()) { "" } else { line }
  })

  csv.repair(lines.join("\n"), ',', csv.Leniency { trim_around_quotes: true })
}

// CSV lets a quoted cell span lines, but then two ditto marks swallow the frames between them. So
// each line has to be a row by itself.
fn check_rows_are_lines(strict: Str) {
  for at, line in strict.lines() {
    if not line.has('"') { continue }
    is_open = {
      _ = csv.rows(line, ',')

      // A lone CR is only accepted in quotes, and some programs end their lines with one.
      line.has('\r')
    } catch e {
      if e.kind is not :unclosed_quote { fail csv.ParseError { ..e, line: at + 1 } }
      true
    }

    if is_open {
      fail at_line(at + 1, "a quote isn't closed, and a cell can't span lines")
    }
  }
}

fn at_line(line: Int, message: Str) -> Invalid { Invalid { message: "{message}, on line {line}" } }
