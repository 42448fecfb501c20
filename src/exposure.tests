import ./average { max_corrected, max_mean }

fn seconds(text: Str) -> Exposure { Exposure.read(text) else panic("that's an exposure") }

test "one time is equal however it's written" {
  expect seconds(each("1/250", "0.004", "2/500", "0.5/125")) == seconds("1/250")
  expect seconds("1/2.5").text() == "2/5"
  expect seconds("4.0").text() == "4"
}

test "what isn't a positive time is refused" {
  text = each("", "0", "-1", "-1/-2", "1/0", "1/", "/2", "1/2/3", "1s", "1000001", "0.0000000001")
  expect Exposure.read(text) is none
}

test "exposures are compared by their length" {
  expect seconds("1/3").is_longer_than(seconds("0.333333333"))
  expect not seconds("1/500").is_longer_than(seconds("1/60"))
  expect not seconds("2").is_longer_than(seconds("2"))
}

test "a gain is the ratio of two exposures" {
  expect seconds("2").gain_to(seconds("2")) == unit_gain
  expect seconds("1/500").gain_to(seconds("2")) == 1000 * unit_gain
  expect seconds("3").gain_to(seconds("5")) == 109_227
  expect seconds("1/1000000").gain_to(seconds("4")) == max_ratio * unit_gain
  expect seconds("1/1000000").gain_to(seconds("4.000000001")) is none
  expect seconds("0.000000001/1000000").gain_to(seconds("1000000/0.000000001")) is none
}

test "the black level comes off before the gain goes on" {
  expect brightness(110 * 256, 100, 8 * unit_gain) == 80 * 256
  expect brightness(99 * 256, 100, 8 * unit_gain) == -8 * 256
  expect brightness(max_mean, 0, max_ratio * unit_gain) == max_mean * max_ratio
}

test "the largest corrected means can take the largest gains" {
  mean: Mean = i32(each(-1, 1) * max_corrected)
  expect brightness(mean, 0, max_ratio * unit_gain) == Int(mean) * max_ratio
  expect brightness(mean, 0, max_ratio * unit_gain - unit_gain / 2)
    == Int(mean) * max_ratio - mean / 2
}
