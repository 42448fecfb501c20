// The list of frames, which gives each one's exposure time and offset.
import csv
import ./exposure { Exposure, Gain }
import ./network
import ./shift { Offset }

pub data Entry { file: Text, offset: Offset }

pub fn Entry.path_in(self, folder: Path) -> Path {
  folder.inside(@file) else fail Invalid {
    message: "\"{@file}\" isn't a path inside the folder, such as a.pgm or long/a.pgm",
  }
}

// All the frames with one exposure time.
pub data Burst { exposure: Exposure, gain: Gain, entries: List<Entry> }

pub data Invalid { message: Text }

data Line { file: Text, exposure: Text, dx: i32, dy: i32 }
Line is csv.Csv

// Returns at least one burst, with the longest exposure first.
pub fn parse(text: Str) -> List<Burst> {
  claim if succeeds { result.size > 0 }
  claim if succeeds {
    every j in 0..result.size {
      every i in 0..j { not result[j].exposure.is_longer_than(result[i].exposure) }
    }
  }

  claim if succeeds {
    every burst in result { burst.exposure.has_gain(result[0].exposure, burst.gain) }
  }

  groups = group_by_exposure(text) catch e {
    match e {
      Invalid(invalid) => fail invalid
      csv.ParseError(error) => fail Invalid { message: "{error}" }
      csv.RecordError(error) => fail Invalid { message: "{error}" }
    }
  }

  var exposures = groups.keys()
  exposures.sort_with((a, b) => a.is_longer_than(b))
  longest = exposures.first() else fail Invalid { message: "it lists no frames" }
  exposures.map(time => {
    gain = time.gain_to(longest) else fail Invalid {
      message: "{longest.text()} s is over {exposure.max_ratio} times as long as {time.text()} s",
    }

    Burst { exposure: time, gain, entries: groups[time] }
  })
}

fn group_by_exposure(text: Str) -> Map<Exposure, List<Entry>> {
  strict = to_strict_csv(text)
  var reader = csv.named_reader(strict, ',')
  var groups = Map<Exposure, List<Entry>>()
  var files = Set<Text>()
  reader.rename_columns(name => name.trim())
  while reader.next() {
    line = reader.decode<Line>(csv.RecordOptions { trim_cells: true })
    time = Exposure.read(line.exposure)
      else fail at_line(reader.line, "the exposure has to be seconds, such as 2, 0.004 or 1/250")

    // A speck in a frame that counted twice would survive the trimming.
    if not files.add(line.file) { fail at_line(reader.line, "{line.file} is listed twice") }

    edit entries = groups.get_or_insert(time, [])
    if entries.size == network.max_inputs {
      fail at_line(reader.line, "a burst can have at most {network.max_inputs} frames")
    }

    entries.push(Entry { file: line.file, offset: Offset { dx: line.dx, dy: line.dy } })
  }

  groups
}

// Drops the spaces on blank lines and around quoted cells. Each line keeps its number.
fn to_strict_csv(text: Str) -> Text {
  lines = text.trim_prefix("\u{feff}").lines().map(line => if line.is_blank() { "" } else { line })
  csv.repair(lines.join("\n"), ',', csv.Leniency { trim_around_quotes: true })
}

fn at_line(line: Int, message: Str) -> Invalid { Invalid { message: "{message}, on line {line}" } }
