import random
import ./lists { heading, one_light, problem }
import ./plan { parse }

test "columns are found by name, and spaces and other columns are ignored" {
  expect parse("dy, note, dx, file, exposure\r\n\r\n2, cloud, +1, a b, 1\r\n")
    == parse(heading + "a b,1,1,2")
}

test "a line of spaces is blank, and spaces around a quoted cell are ignored" {
  expect parse(heading + each("a,1,0,0\n \n", `"a" , "1",0,0`)) == parse(heading + "a,1,0,0")
}

// Writes rows with any spaces, quotes, blank lines, empty rows and line endings, and maybe a
// byte-order mark.
fn laid_out(rows: [Str], edit rng: random.Rng) -> Text {
  gaps = ["", "", " ", "\t", " \t "]
  var text = Text(["", "\u{feff}"][rng.below(2)])
  for row in rows {
    ending = ["\n", "\r\n"][rng.below(2)]
    for _ in 0..rng.below(3) {
      text.add(
        List.filled_by(1 + rng.below(2) * rng.below(8), _ => gaps[rng.below(5)]).join(",") + ending
      )
    }

    cells = row.split(',').map(cell => {
      quote = ["", `"`][rng.below(2)]
      "{gaps[rng.below(5)]}{quote}{cell}{quote}{gaps[rng.below(5)]}"
    })

    text.add(cells.join(",") + ending)
  }

  text
}

test "a list's layout changes neither its frames nor a mistake's line" (seed: u64) {
  var rng = random.new(seed)
  rows = ["file,exposure,note,dx,dy", "a b,1/250,,3,-4", "c,2,thin cloud,0,1"]
  text = laid_out(rows, edit rng)
  expect parse(text) == parse(heading + "a b,1/250,3,-4\nc,2,0,1")
  expect problem(text + "c,2,,0,0") == "c is listed twice, on line {text.count("\n") + 1}"
}

test "a row with anything but commas and spaces isn't blank" {
  row = each("a,,,,", ",1,,,", ",,0,,", ",,,,cloud", `,",",,,`)
  expect problem("file,exposure,dx,dy,note\nb,1,0,0,\n,,,,\n{row}").ends_with(", on line 4")
}

test "mistakes are reported with their lines" {
  expect problem(each("", heading)) == "it lists no frames"
  expect problem(heading + "a,1,0,0\na,2,0,0") == "a is listed twice, on line 3"
  expect problem(heading + "a,0,0,0")
    == "the exposure has to be seconds, such as 2, 0.004 or 1/250, on line 2"
  expect problem(heading + "a,1,0.5,0") == "dx: must be a whole number, on line 2"
  expect problem(heading + "a,1,0,2147483648")
    == "dy: must be from -2147483648 to 2147483647, on line 2"
  expect problem(heading + "a,1,0")
    == "a row has a different number of cells than the header, on line 2"
  expect problem("file,exposure,dx\na,1,0") == "dy: there's no column with this name, on line 2"
  expect problem(heading + "a,5,0,0\nb,0.000001,0,0")
    == "5 s is over 4000000 times as long as 1/1000000 s"
}

test "a missing or empty kind is a light" {
  expect parse("file,exposure,dx,dy, kind\na,1,0,0,{each("", " ", `""`, " light ")}")
    == parse(heading + "a,1,0,0")
}

test "a light's offset still can't be empty" {
  expect problem(one_light + "b,1,,0,") == "dx: is empty, but must be a whole number, on line 3"
  expect problem(heading + "b,1,0,") == "dy: is empty, but must be a whole number, on line 2"
}

fn in_any_capitals(word: Str, edit rng: random.Rng) -> Text {
  var mixed = ""
  for letter in word.bytes {
    mixed.push_char(Char(if rng.below(3) == 0 { letter.upper_ascii() } else { letter }))
  }

  mixed
}

// Each frame's name and kind, in the order of the names.
fn kinds_in(text: Str) -> List<(Text, Text)> {
  listed = parse(text)
  lights = listed.bursts.flat_map(burst => burst.entries.map(entry => (entry.file, Text("light"))))
  others = listed.sets.flat_map(set => set.entries.map(entry => (entry.file, Text(set.kind.name))))
  (lights + others).sorted()
}

// Puts the columns in any order.
fn rows_of(take columns: List<List<Text>>, edit rng: random.Rng) -> List<Text> {
  rng.shuffle(edit columns)
  List.filled_by(columns[0].size, row => columns.map(column => column[row]).join(","))
}

test "a frame counts as the kind that it's said to be, or the list is refused" (seed: u64) {
  var rng = random.new(seed)
  name = ["kind", "kind", "kind", "type", "kinds", ""][rng.below(6)]
  kinds = ["light"] + List.filled_by(rng.below(6), _ => ["light", "dark", "flat"][rng.below(3)])
  files = List.filled_by(kinds.size, at => "{at}.pgm")
  columns = [
    [in_any_capitals("file", edit rng)] + files,
    [in_any_capitals("exposure", edit rng)] + kinds.map(_ => Text("1")),
    [in_any_capitals("dx", edit rng)] + kinds.map(_ => Text("0")),
    [in_any_capitals("dy", edit rng)]
      + kinds.map(kind => Text(if kind == "light" or rng.below(2) == 0 { "0" } else { "" })),
    [in_any_capitals(name, edit rng)] + kinds.map(kind => if name == "kind" {
      Text(kind)
    } else {
      in_any_capitals(kind, edit rng)
    }),
    [Text("note")] + kinds.map(_ => Text(["", "dark sky", "flats"][rng.below(3)])),
  ]

  rows = rows_of(columns, edit rng)
  text = laid_out(rows.map(row => row[..]), edit rng)
  if name != "kind" and kinds.find_where(kind => kind != "light") is some(at) {
    line = text[..text.find_bytes(files[at]) else panic("it's listed")].count("\n") + 1
    expect problem(text)
      == "it needs a kind column, since a cell says {columns[4][at + 1]}, on line {line}"
  } else {
    expect kinds_in(text) == List.filled_by(kinds.size, at => (files[at], Text(kinds[at])))
  }
}

test "two columns for one name are refused, whatever their capitals" (seed: u64) {
  var rng = random.new(seed)
  name = in_any_capitals(["file", "exposure", "dx", "dy", "kind"][rng.below(5)], edit rng)
  expect problem("file,exposure,dx,dy,kind, {name}\na,1,0,0,light,1")
    == "two columns have the same name, on line 1"
}

test "other columns can differ just in capitals, and only an ignored cell hints at a kind" {
  expect problem(
    each(
      "file,exposure,dx,dy,note,Note\na,1,0,0,x,y",
      "file,exposure,dx,dy,dark\nflat,1,0,0,no",
      "file,exposure,dx,dy,kind,sky\na,1,0,0,,dark",
    )
  ) == "none"
}

fn spans_lines(line: Int) -> Text {
  "a quote isn't closed, and a cell can't span lines, on line {line}"
}

test "every line is a frame, or the list is refused where a quote is first left open" (seed: u64) {
  var rng = random.new(seed)
  closed = ["", "cloud", `""`, `"cloud, thin"`, ` "a 5"" lens" `, `""""`]
  open = [`"`, ` " `, `"cloud`, `"""`, `"a 5""`, "\"a\rb\""]
  ending = ["\n", "\r\n"][rng.below(2)]
  var text = "", first_open: Int? = none, expected = List<(Text, Text)>()
  for at in 0..2 + rng.below(8) {
    text.add(ending.repeat(rng.below(2)))

    // A row has a note at one end, which the header can have too.
    is_open = rng.below(6) == 0
    note = if is_open { open[rng.below(open.size)] } else { closed[rng.below(closed.size)] }
    if is_open and first_open is none { first_open = text.count("\n") + 1 }
    cells = if at == 0 { Text("file,exposure,dx,dy") } else { "{at},1,0,0" }
    text.add(if rng.below(2) == 0 { "{note},{cells},{ending}" } else { ",{cells},{note}{ending}" })
    if at > 0 { expected.push(("{at}", "light")) }
  }

  if first_open is some(line) {
    expect problem(text) == spans_lines(line)
  } else {
    expect kinds_in(text) == expected
  }
}

test "a spreadsheet's cell of several lines is refused, in any column" {
  cell = each("\"a\nb\"", "\"a\r\n\r\nb\"", "\"\n\"", "\"a\n,,,\nb\"")
  row = each("{cell},1,0,0,", "b,1,0,0,{cell}")
  expect problem("file,exposure,dx,dy,note\n\na,1,0,0,\n{row}\n") == spans_lines(4)
}

fn place_of(file: Str) -> Text? {
  entry = parse(heading + "{file},1,0,0").bursts[0].entries[0]
  path = entry.path_in("in") catch _ { return none }
  path.display()
}

test "./ at the start of a name or after a slash never changes which file it is, if any" (
  seed: u64,
) {
  var rng = random.new(seed)
  choices = ["a.pgm", "long", ".a", "a.", "...", "a..", "..", ""]
  names = List.filled_by(1 + rng.below(4), _ => choices[rng.below(choices.size)])
  [one, other] = List.filled_by(
    2,
    _ => names.map(name => "./".repeat(rng.below(3)) + name).join("/"),
  ) else panic("there are two")

  expected = if names.has("..") or names.has("") { none } else { some("in/{names.join("/")}") }
  expect place_of(one) == expected
  expect problem(heading + "{one},1,0,0\n{other},2,0,0") == "{other} is listed twice, on line 3"
}

test "a name that ends in a dot isn't a frame's" {
  expect place_of(each(".", "./.", "a.pgm/.")) is none
}
