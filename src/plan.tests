import ./lists { heading, one_light, problem }
import ./shift { Offset }

test "frames are grouped by exposure, with the longest first" {
  bursts = parse(heading + "a,1/250,0,0\nb,2,1,-2\nc,0.004,3,4\nd,1/8,0,0\n").bursts
  expect bursts.map(burst => burst.exposure.text()) == ["2", "1/8", "1/250"]
  expect bursts.map(burst => burst.gain / exposure.unit_gain) == [1, 16, 500]
  expect bursts[0].entries == [Entry { file: "b", offset: Offset { dx: 1, dy: -2 } }]
  expect bursts[2].entries.map(entry => entry.file) == ["a", "c"]
}

test "every listed frame is in its exposure's burst, however many bursts there are" (
  first: (u8, Offset),
  others: List<(u8, Offset)>,
) {
  var text = Text(heading), expected = Map<Int, List<Entry>>()
  for at, (time, offset) in [first] + others {
    seconds = Int(time) + 1
    text.add("{at}.pgm,{seconds},{offset.dx},{offset.dy}\n")
    expected.get_or_insert(seconds, []).push(Entry { file: "{at}.pgm", offset })
  }

  expect parse(text).bursts.map(burst => (burst.exposure.text(), burst.entries))
    == expected.keys().sorted().reversed().map(seconds => ("{seconds}", expected[seconds]))
}

test "a burst can have as many frames as the map can count" {
  full = heading + List.filled_by(32_767, n => "{n},1,0,0\n").join("")
  expect problem(full) == "none"
  expect problem(full + "x,1,0,0") == "a burst can have at most 32767 frames, on line 32769"
}

test "a set can have as many frames as a burst" {
  kind = each("dark", "flat")
  full = one_light + List.filled_by(32_767, n => "{n},1,,,{kind}\n").join("")
  expect problem(full) == "none"
  expect problem(full + "x,1,,,{kind}")
    == "a set of {kind}s can have at most 32767 frames, on line 32770"
}

test "the darks of one time are a set, and no part of its burst" {
  listed = parse(one_light + "d,1,0,,dark\nb,2,0,0,\ne,2,,0,dark\nf,1.0, , ,dark")
  expect listed.bursts == parse(one_light + "b,2,0,0,").bursts
  expect listed.sets.map(set => set.entries.map(entry => entry.file)) == [["d", "f"], ["e"]]
}

test "darks that can't be used are refused" {
  expect problem(one_light + "d,1,0,0,{each("bias", "Dark")}")
    == "the kind has to be light, dark or flat, on line 3"
  expect problem("file,exposure,dx,dy,kind\nd,1,0,0,dark") == "it lists no lights"
  expect problem(one_light + "d,1,{each("1,0", ",-1")},dark")
    == "a dark has no offset, so its dx and dy have to be 0 or empty, on line 3"
  expect problem(one_light + "d,0.1,,,dark")
    == "it lists darks of 1/10 s, but no lights or flats of that time"
  expect problem(one_light + "a,1,,,dark") == "a is listed twice, on line 3"
}

test "flats have one time and no offset, and can have darks of their own" {
  expect problem(one_light + "d,9,,,dark\nf,9,0,0,flat") == "none"
  expect problem(one_light + "f,1/100,,,flat\ng,1/125,,,flat")
    == "the flats have different exposure times, 1/100 s and 1/125 s"
  expect problem(one_light + "f,1,0,2,flat")
    == "a flat has no offset, so its dx and dy have to be 0 or empty, on line 3"
}

test "the flats' time has no part in the picture's scale, or in its limit" {
  expect parse(one_light + "f,{each("9", "0.000000001")},,,flat").bursts == parse(one_light).bursts
}
