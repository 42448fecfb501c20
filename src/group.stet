// Frames that are averaged together: a burst, or a set of darks or flats. They're read just where a
// band still has marked pixels.
part proofs/group

import ./band { Band, Batch, Recipe, Run, block_bytes, blocks_in, covers, runs_in, sample_at }
import ./correction { Correction, Factor, Level, PerPosition }
import ./frame { Frame }
import ./frame_list { Entry }
import ./model { Pixel }
import ./network { Network, lanes }

pub type Group { pub readonly recipe: Recipe, pub readonly frames: List<Frame> }
  claim @recipe.sorter.inputs == @frames.size
  claim if @recipe.correction is some(corrector) {
    corrector.shifts == @frames.map(source => source.shift())
  }

pub fn Group.open(folder: Path, entries: [Entry], take recipe: Recipe) -> Group {
  require recipe.sorter.inputs == entries.size, recipe.correction is none

  Group { recipe, frames: entries.map(entry => frame.open(entry.path_in(folder), entry.offset)) }
}

pub fn Group.correct_with(
  edit self,
  take dark_levels: PerPosition<Level>,
  factors: Frozen<PerPosition<Factor>>,
) {
  shifts = @frames.map(source => source.shift())
  @recipe.correction = Correction { dark_levels, factors, shifts, sorter: Network(@frames.size) }
}

pub spec fn Group.is_same_but_for_correction(self, other: Group) -> Bool {
  identical(@recipe, Recipe { ..other.recipe, correction: @recipe.correction })
    and @frames.map(source => source.stat) == other.frames.map(source => source.stat)
}

pub fn Group.check_unchanged(self) {
  claim if succeeds { @was_found_unchanged() }

  for source in @frames { source.check_unchanged() }
}

pub spec fn Group.was_found_unchanged(self) -> Bool {
  every source in @frames { source.was_found_unchanged() }
}

// What each file holds, by its name. A proof can't know that no other program changes a frame, so
// the claims are about any `Files` that all the reads have agreed with.
pub type Files = Map<Text, List<u8>>

spec fn contents_of(source: Frame, files: Files) -> [u8] { files.get(source.name()) else [] }

pub spec fn Group.is_in(self, files: Files) -> Bool {
  every source in @frames { source.holds(contents_of(source, files)) }
}

// What this group alone would give for a pixel of the picture.
pub spec fn Group.pixel(self, files: Files, pixel: Int) -> Pixel {
  opaque

  @recipe.pixel_from(pixel, @values(files, pixel))
}

pub spec fn Group.values(self, files: Files, pixel: Int) -> [u16] {
  @frames.map(source => source.value_at(contents_of(source, files), pixel))
}

// Fills each batch in turn, and returns how many pixels they gave.
pub inline fn Group.fill_all(
  self,
  edit combined: Band,
  first: Size,
  batches: [Batch],
  edit buffer: [u8],
) -> Int {
  claim if succeeds { Frame.read_fully never failed }
  claim combined.size() == old combined.size()
  claim every files: Files {
    if succeeds and @is_in(files) {
      @has_filled(files, first, runs_in(batches), old combined, combined)
    }
  }

  var filled = 0
  for batch in batches { filled += @fill(edit combined, first, batch, edit buffer) }

  filled
}

// An odd number of blocks apart, the frames' samples don't compete for the same places in the
// cache.
pub fn frame_stride(blocks: Size) -> Size { (blocks | 1) * block_bytes }

// Fills a batch of the band that starts at pixel `first`, and returns how many pixels it gave.
fn Group.fill(self, edit combined: Band, first: Size, batch: Batch, edit buffer: [u8]) -> Int {
  claim if succeeds { Frame.read_fully never failed }
  claim combined.size() == old combined.size()
  claim every files: Files {
    if succeeds and @is_in(files) {
      @has_filled(files, first, batch.runs, old combined, combined)
    }
  }

  stride = frame_stride(batch.blocks)
  @read(first, batch.runs, stride, edit buffer)
  var at = 0, filled = 0
  for _done, run in batch.runs {
    invariant at == start_of(batch.runs, _done) and combined.size() == old combined.size()
    invariant every files: Files {
      if @is_read(files, first, batch.runs, stride, buffer, @frames.size) {
        @has_filled(files, first, batch.runs[.._done], old combined, combined)
      }
    }

    spec before = combined
    filled += combined.fill(first, run, buffer[at..], stride, @recipe)
    prove every files: Files {
      if @is_read(files, first, batch.runs, stride, buffer, @frames.size) {
        @has_filled(files, first, batch.runs[.._done + 1], old combined, combined)
      }
    } by {
      run_has_its_samples(self, files, first, batch.runs, stride, buffer, _done)
      prove @has_filled(files, first, [run], before, combined)
      fills_add_up(self, files, first, batch.runs[.._done], [run], old combined, before, combined)
      prove batch.runs[.._done + 1] == batch.runs[.._done] + [run]
    }

    at += run.size() * block_bytes
  }

  filled
}

// Whether just the marked pixels of these runs have changed, each to what this group gives.
pub spec fn Group.has_filled(
  self,
  files: Files,
  first: Int,
  runs: [Run],
  before: Band,
  after: Band,
) -> Bool {
  every at in 0..before.size() {
    after.pixel(at)
      == if covers(runs, at / lanes) and before.pixel(at).count == 0 {
        @pixel(files, first + at)
      } else {
        before.pixel(at)
      }
  }
}

// The system is quicker at several reads of one file than at one read of several.
inline fn Group.read(self, first: Size, runs: [Run], stride: Size, edit buffer: [u8]) {
  proved require blocks_in(runs) * block_bytes <= stride
  claim if succeeds { Frame.read_fully never failed }
  claim every files: Files {
    if succeeds and @is_in(files) { @is_read(files, first, runs, stride, buffer, @frames.size) }
  }

  for number, source in @frames {
    invariant every files: Files {
      if @is_in(files) { @is_read(files, first, runs, stride, buffer, number) }
    }

    spec before = buffer
    read_runs(source, first, runs, edit buffer.chunk(number, stride))
    proof other_frames_are_kept(before, buffer, stride, number)
  }
}

// Puts one frame's samples for the runs end to end.
inline fn read_runs(source: Frame, first: Size, runs: [Run], edit samples: [u8]) {
  claim if succeeds { Frame.read_fully never failed }
  claim every contents: List<u8> {
    if succeeds and source.holds(contents) {
      has_runs(samples, source, contents, first, runs, runs.size)
    }
  }

  var at = 0
  for _done, run in runs {
    invariant at == start_of(runs, _done)
    invariant every contents: List<u8> {
      if source.holds(contents) { has_runs(samples, source, contents, first, runs, _done) }
    }

    end = at + run.size() * block_bytes
    source.read_aligned(first + run.start * lanes, edit samples[at..end])

    at = end
  }
}
