import ./plain

expect [0, 256, 768].map(stored => grey(stored)) == [0, 10, 20]
expect [-1, exposure.marked + 1, exposure.marked].map(stored => grey(stored)) == [0, 0, 255]
expect grey(Int.max_value()) == 254

test "each grey begins at exactly the plain version's value" {
  for wanted in 1..=254 {
    var below = 0, start = 1 << 40
    while start - below > 1 {
      middle = (below + start) / 2
      if plain.grey(middle) < wanted { below = middle } else { start = middle }
    }

    expect grey(below) == wanted - 1 and grey(start) == wanted
  }
}

test "values of any size get the plain version's greys" (drawn: List<(Int, u8)>) {
  values = drawn.map(((bits, shift)) => bits >> (shift % 64))
  var picture = List<u8>(), greys = List.filled(values.size, u8(7))
  for value in values { picture.put_be64(u64.wrap(value)) }
  shade(picture, edit greys)
  expect greys
    == values.map(value => plain.grey(if value == Int.min_value() { none } else { value }))
}
