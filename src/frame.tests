import system { FakeDisk }

with Fs, Disk, FileInfo, FileControl = FakeDisk.new()

fn opened(bytes: [u8], dx: i32 = 0) -> Frame {
  io.save("a.pgm", bytes)
  open("a.pgm", Offset { dx, dy: 0 })
}

fn Frame.first_samples(self, count: Size) -> List<u16> {
  var samples = List.filled(2 * count, u8(0))
  @read_aligned(0, edit samples)
  List.filled_by(count, at => samples.load_be16(2 * at))
}

test "samples of one byte and of two are read and shifted" {
  expect opened("P5 3 1 255\n\u{1}\u{2}\u{3}", 1).first_samples(3) == [2, 3, 65_535]
  expect opened("P5 2 1 4095\n\u{1}\u{2}\u{3}\u{4}", -1).first_samples(2) == [65_535, 258]
}

test "a header can have a long comment" {
  expect opened("P5 #{"x".repeat(each(243, 244, 245, 5000))}\n1 1 255\nA").first_samples(1) == [65]
}

test "a file of the wrong size is refused" {
  expect opened(each("", "P5 2 1", "P5 #" + "x".repeat(252))) fails Invalid {
    message: "it ends inside its header",
    ..,
  }

  expect opened("P5 2 1 255\nA") fails Invalid {
    message: "it has 12 bytes, but its header calls for 13",
    ..,
  }

  expect opened(each("P5 2 1 255\nABC", "P5 2147483647 2147483647 65535\n")) fails Invalid { .. }
}

test "a file that shrinks after it's opened isn't read as black" {
  frame = opened("P5 2 1 255\nAB")
  io.open_to_write("a.pgm").resize(12)
  expect frame.first_samples(2) fails io.Error { reason: :changed, .. }
}
