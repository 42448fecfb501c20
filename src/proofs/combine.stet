// Why filling the marked pixels from each burst in turn chooses the longest usable exposure.
part of combine

// Whether the band has what these bursts give. Before the first, its values are another band's.
spec fn is_from(combined: Band, bursts: [Burst], files: Files, first: Int) -> Bool {
  every at in 0..combined.size() {
    if bursts.size == 0 {
      combined.pixel(at).count == 0
    } else {
      combined.pixel(at) == pixel_from(bursts, files, first + at)
    }
  }
}

proof fn longer_ones_come_first(bursts: [Burst], done: Int, files: Files, pixel: Int) {
  require 0 <= done < bursts.size

  spec so_far = pixel_from(bursts[..done], files, pixel)
  claim if done == 0 { so_far.count == 0 }
  claim if so_far.count != 0 { pixel_from(bursts, files, pixel) == so_far }
  claim pixel_from(bursts[..done + 1], files, pixel)
    == if so_far.count == 0 { bursts[done].lights.pixel(files, pixel) } else { so_far }
}

proof fn shorter_ones_are_not_needed(
  combined: Band,
  bursts: [Burst],
  done: Int,
  files: Files,
  first: Int,
) {
  require 0 <= done < bursts.size, is_from(combined, bursts[..done], files, first)
  require every at in 0..combined.size() { combined.pixel(at).count != 0 }
  claim is_from(combined, bursts, files, first)

  prove every at in 0..combined.size() {
    combined.pixel(at) == pixel_from(bursts, files, first + at)
  } by {
    longer_ones_come_first(bursts, done, files, first + at)
  }
}

proof fn one_more_burst(
  before: Band,
  after: Band,
  bursts: [Burst],
  done: Int,
  batches: [Batch],
  files: Files,
  first: Int,
) {
  require 0 <= done < bursts.size, is_from(before, bursts[..done], files, first)
  require every at in 0..before.size() {
    if before.pixel(at).count == 0 {
      any batch in batches { covers(batch.runs, at / lanes) }
    }
  }

  require after.size() == before.size()
  require bursts[done].lights.has_filled(files, first, runs_in(batches), before, after)
  claim is_from(after, bursts[..done + 1], files, first)

  prove every at in 0..after.size() {
    after.pixel(at) == pixel_from(bursts[..done + 1], files, first + at)
  } by {
    prove if before.pixel(at).count == 0 { covers(runs_in(batches), at / lanes) }
  }
}
