// Ties a block's rows and averages to model.stet's pixels.
part of band

spec fn is_loaded(rows: [Row<u16>], frames: Int, samples: [u8], stride: Int) -> Bool {
  every frame in 0..min(frames, rows.size) {
    every k in 0..lanes { rows[frame][k] == sample_at(samples, frame * stride + 2 * k) }
  }
}

proof fn block_is_loaded(rows: [Row<u16>], samples: [u8], stride: Size, block: Size) {
  require block * block_bytes <= samples.size
  require is_loaded(rows, rows.size, samples[block * block_bytes..], stride)
  claim every k in 0..lanes {
    lane(rows, k) == values_at(samples, stride, rows.size, block * lanes + k)
  }
}

spec fn pixel_of(averages: Averages, k: Int, recipe: Recipe) -> Pixel {
  require 0 <= k < lanes

  if averages.counts[k] == 0 { return model.marked() }
  Pixel {
    value: exposure.brightness(averages.means[k], recipe.black_left(), recipe.gain),
    count: averages.counts[k],
  }
}

proof fn average_becomes_pixel(averages: Averages, k: Int, values: [u16], recipe: Recipe) {
  require 0 <= k < lanes, values.size <= network.max_inputs
  require averages.is_of(k, model.kept(values, recipe.rules))
  claim pixel_of(averages, k, recipe) == recipe.pixel_from(values)
}
