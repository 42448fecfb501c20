test "a header reads back, and is cut short without any of its end" (shape: Shape, top: u16) {
  max_value = max(top, 1)
  text = "P5\n# exposure 12\n{shape.width} \t{shape.height}\r\n{max_value}\n"
  expect parse_header(text + "\n #1") == Header { shape, max_value, size: text.size }
  for size in 0..text.size { expect parse_header(text[..size]) fails :cut_short }
}

test "a comment can follow a number directly" {
  expect parse_header("P5#a\n3#b\r2 255#c\nxxxxxx")
    == Header { shape: Shape { width: 3, height: 2 }, max_value: 255, size: 17 }
}

test "samples take two bytes from 256 up" {
  expect parse_header("P5 3 2 255\n").file_size() == 11 + 6
  expect parse_header("P5 3 2 256\n").file_size() == 11 + 12
}

test "other formats and numbers out of range are refused" {
  expect parse_header(each("P2 1 1 255\n", "P6", "P55 1 1 1\n", " P5 1 1 1\n")) fails :not_pgm
  expect parse_header("P5 {each("0", "-1", "2147483648", "1x")} 1 255\n") fails :bad_width
  expect parse_header("P5 1 {each("0", "99999999999999999999999")} 255\n") fails :bad_height
  expect parse_header("P5 1 1 {each(0, 65_536)}\n") fails :bad_max_value
}
