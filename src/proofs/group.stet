// Follows each sample from its file, through a core's buffer, to its pixel.
part of group

// Where a run's samples start, among one frame's.
spec fn start_of(runs: [Run], number: Int) -> Int {
  require 0 <= number <= runs.size

  blocks_in(runs[..number]) * block_bytes
}

spec fn has_run(
  samples: [u8],
  start: Int,
  source: Frame,
  contents: [u8],
  first: Int,
  run: Run,
) -> Bool {
  start + (run.end - run.start) * block_bytes <= samples.size
    and every i in 0..(run.end - run.start) * lanes {
      sample_at(samples, start + 2 * i) == source.value_at(contents, first + run.start * lanes + i)
    }
}

spec fn has_runs(
  samples: [u8],
  source: Frame,
  contents: [u8],
  first: Int,
  runs: [Run],
  done: Int,
) -> Bool {
  opaque

  every number in 0..min(done, runs.size) {
    has_run(samples, start_of(runs, number), source, contents, first, runs[number])
  }
}

// The part of the buffer that's for one frame.
spec fn share_of(buffer: [u8], stride: Int, number: Int) -> [u8] {
  start = number * stride
  if 0 <= start <= start + stride <= buffer.size { buffer[start..start + stride] } else { [] }
}

// Whether the buffer has the samples of the first `done` frames.
spec fn Group.is_read(
  self,
  files: Files,
  first: Int,
  runs: [Run],
  stride: Int,
  buffer: [u8],
  done: Int,
) -> Bool {
  every number in 0..min(done, @frames.size) {
    source = @frames[number]
    has_runs(
      share_of(buffer, stride, number),
      source,
      contents_of(source, files),
      first,
      runs,
      runs.size,
    )
  }
}

proof fn other_frames_are_kept(before: [u8], after: [u8], stride: Size, number: Size) {
  require after.size == before.size, number * stride <= after.size
  require after[..number * stride] == before[..number * stride]
  claim every earlier in 0..number {
    share_of(after, stride, earlier) == share_of(before, stride, earlier)
  }
}

proof fn run_has_its_samples(
  group: Group,
  files: Files,
  first: Size,
  runs: [Run],
  stride: Size,
  buffer: [u8],
  number: Int,
) {
  require 0 <= number < runs.size,
    group.is_read(files, first, runs, stride, buffer, group.frames.size)

  spec run = runs[number]
  spec start = start_of(runs, number)

  require start <= buffer.size

  claim every at in run.start * lanes..run.end * lanes {
    band.pixel_for(first, run, buffer[start..], stride, group.recipe, at)
      == group.pixel(files, first + at)
  } by {
    i = at - run.start * lanes
    values = band.values_at(buffer[start..], stride, group.frames.size, i)

    prove values
      == group.frames.map(source => source.value_at(contents_of(source, files), first + at))
  }
}

proof fn fills_add_up(
  group: Group,
  files: Files,
  first: Int,
  earlier: [Run],
  later: [Run],
  before: Band,
  between: Band,
  after: Band,
) {
  require between.size() == before.size()
  require group.has_filled(files, first, earlier, before, between)
  require group.has_filled(files, first, later, between, after)
  claim group.has_filled(files, first, earlier + later, before, after)
}
