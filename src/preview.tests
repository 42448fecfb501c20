import ./plain

expect [0, 256, 768].map(stored => grey(stored)) == [0, 10, 20]
expect [-1, exposure.marked + 1, exposure.marked].map(stored => grey(stored)) == [0, 0, 255]
expect grey(Int.max_value()) == 254

test "each grey begins at exactly the plain version's value" {
  for wanted in 1..=254 {
    var below = 0, start = 1 << 40
    while start - below > 1 {
      middle = (below + start) / 2
      if plain.grey(middle) < wanted { below = middle } else { start = middle }
    }

    expect grey(below) == wanted - 1 and grey(start) == wanted
  }
}

test "values of any size get the plain version's greys" (drawn: List<(Int, u8)>) {
  values = drawn.map(((bits, shift)) => bits >> (shift % 64))
  var picture = List<u8>(), greys = List.filled(values.size, u8(7))
  for value in values { picture.put_be64(u64.wrap(value)) }
  shade(picture, edit greys)
  expect greys
    == values.map(value => plain.grey(if value == Int.min_value() { none } else { value }))
}

expect header(Shape { width: 6000, height: 4000 })
  == "P5\n# Eclipse Frame Stacker preview\n6000 4000\n255\n"

test "a preview of any shape is recognized" (shape: Shape, greys: List<u8>) {
  expect is_preview(concat([header(shape), greys]))
}

test "a file that only resembles a preview isn't one" {
  start = each(
    "",
    "P5\n1 1\n255\nA",
    "P5\n# my camera\n1 1\n255\nA",
    "P5\n# Eclipse Frame Stacker preview, retouched\n1 1\n255\nA",
    "P5\n# retouched\n# Eclipse Frame Stacker preview\n1 1\n255\nA",
    "P5\n# Eclipse Frame Stacker preview\n# retouched\n1 1\n255\nA",
    "P5\n# Eclipse Frame Stacker preview\n1 1\n2550\nAB",
    "P6\n# Eclipse Frame Stacker preview\n1 1\n255\nABC",
    "P5\n# Eclipse Frame Stacker preview\nis how they begin\n",
  )

  expect not is_preview(start)
}
