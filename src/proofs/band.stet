// Ties a block's rows and averages to model.stet's pixels.
part of band

spec fn is_loaded(rows: [Row<u16>], frames: Int, samples: [u8], stride: Int) -> Bool {
  every frame in 0..min(frames, rows.size) {
    every k in 0..lanes { rows[frame][k] == sample_at(samples, frame * stride + 2 * k) }
  }
}

proof fn block_is_loaded(rows: [Row<u16>], samples: [u8], stride: Size, block: Size) {
  require block * block_bytes <= samples.size
  require is_loaded(rows, rows.size, samples[block * block_bytes..], stride)
  claim every k in 0..lanes {
    lane(rows, k) == values_at(samples, stride, rows.size, block * lanes + k)
  }
}

spec fn pixel_of(averages: Averages, k: Int, recipe: Recipe) -> Pixel {
  require 0 <= k < lanes

  if averages.counts[k] == 0 { return model.marked() }
  Pixel {
    value: exposure.brightness(averages.means[k], recipe.black_left(), recipe.gain),
    count: averages.counts[k],
  }
}

// Leaving out the values that stand for none is the same as leaving out the nones.
proof fn discarded_stands_for_none(stored: [Corrected], values: [Corrected?]) {
  require stored.size == values.size
  require every at in 0..values.size {
    stored[at] == (values[at] else average.discarded) and values[at] != some(average.discarded)
  }

  decreases values.size
  claim average.without_discarded(stored) == values.filter_map(value => value)

  last = values.size - 1
  if last >= 0 { discarded_stands_for_none(stored[..last], values[..last]) }
}

proof fn block_is_corrected(
  rows: [Row<u16>],
  results: [Row<Corrected>],
  corrector: Correction,
  first: Int,
  rules: Rules,
) {
  require rows.size == corrector.shifts.size, results.size == rows.size
  require every frame in 0..rows.size {
    every k in 0..lanes {
      results[frame][k]
        == (corrector.at(first + k + corrector.shifts[frame], rows[frame][k], rules.saturation)
          else average.discarded)
    }
  }

  claim every k in 0..lanes {
    model.trimmed(average.without_discarded(lane(results, k)), rules)
      == model.kept_corrected(corrector.of_pixel(first + k, lane(rows, k), rules.saturation), rules)
  } by {
    discarded_stands_for_none(
      lane(results, k),
      corrector.of_pixel(first + k, lane(rows, k), rules.saturation),
    )
  }
}

proof fn average_becomes_pixel(
  averages: Averages,
  k: Int,
  pixel: Int,
  values: [u16],
  recipe: Recipe,
) {
  spec rules = recipe.rules

  require 0 <= k < lanes, values.size <= network.max_inputs
  require if recipe.correction is some(corrector) {
    averages.is_of_corrected(
      k,
      model.kept_corrected(corrector.of_pixel(pixel, values, rules.saturation), rules),
    )
  } else {
    averages.is_of(k, model.kept(values, rules))
  }

  claim pixel_of(averages, k, recipe) == recipe.pixel_from(pixel, values)
}
