// An expedition's frames, opened, found fit to combine, and given their corrections.
part proofs/stack

import io
import ./average { Rules }
import ./burst { Burst }
import ./calibration { FrameSet }
import ./division { Division }
import ./frame { Frame }
import ./pgm { Header, Shape }
import ./plan { Plan, SetKind }

// The longest exposure comes first, and every frame has this shape.
pub type Stack {
  pub readonly shape: Shape,
  pub readonly bursts: List<Burst>,
  pub readonly sets: List<FrameSet>,
  pub readonly bad_positions: Int,  // These are the ones that the flats make bad.
}
  claim @bursts.size > 0
  // A speck in a frame that counted twice would survive the trimming.
  claim are_different_files(files_of(@bursts, @sets))

spec fn files_of(bursts: [Burst], sets: [FrameSet]) -> [io.Stat] {
  bursts.flat_map(burst => burst.lights.frames.map(source => source.stat))
    + sets.flat_map(set => set.group.frames.map(source => source.stat))
}

spec fn are_different_files(stats: [io.Stat]) -> Bool {
  every j in 0..stats.size {
    every i in 0..j { not stats[i].is_same_file(stats[j]) }
  }
}

pub fn open(folder: Path, listed: Plan, rules: Rules, given_black: u16?) -> Stack {
  require listed.bursts.size > 0
  claim if succeeds {
    result.bursts.size == listed.bursts.size and every at, burst in result.bursts {
      burst.exposure == listed.bursts[at].exposure
        and burst.lights.recipe.gain == listed.bursts[at].gain
        and burst.lights.recipe.rules == rules
        and burst.lights.recipe.black == (given_black else 0)
        and burst.lights.frames.size == listed.bursts[at].entries.size
    }
  }

  // With only lights, no burst has a correction.
  claim if succeeds {
    result.sets.size == listed.sets.size and every burst in result.bursts {
      (burst.lights.recipe.correction is not none)
        == calibration.is_corrected(result.sets, burst.exposure)
    }
  }

  listed.check_options(rules.trim, given_black)
  black = given_black else 0
  var bursts = listed.bursts.map(burst => Burst.open(folder, burst, rules, black))
  sets = listed.sets.map(set => FrameSet.open(folder, set, rules))
  check_frames(bursts, sets, rules)
  shape = bursts[0].lights.frames[0].header.shape

  spec uncorrected = bursts
  bad_positions = calibration.calibrate(edit bursts, sets, shape.area(), black)
  proof corrections_keep_the_files(uncorrected, bursts, sets)
  Stack { shape, bursts, sets, bad_positions }
}

// Fails unless the frames are different files, which can be combined.
fn check_frames(bursts: [Burst], sets: [FrameSet], rules: Rules) {
  claim if succeeds { are_different_files(files_of(bursts, sets)) }

  frames = frames_of(bursts, sets)
  for other in frames { check_frame(other, frames[0], rules) }
  if find_same_file(stats_of(bursts, sets)) is some((earlier, later)) {
    fail frames[later].invalid("it's the same file as {frames[earlier].name()}")
  }
}

fn frames_of(bursts: [Burst], sets: [FrameSet]) -> List<read Frame> {
  var frames = List<read Frame>()
  for burst in bursts {
    for source in burst.lights.frames { frames.push(source) }
  }

  for set in sets {
    for source in set.group.frames { frames.push(source) }
  }

  frames
}

// These are in the order of `frames_of`.
fn stats_of(bursts: [Burst], sets: [FrameSet]) -> List<io.Stat> {
  bursts.flat_map(burst => burst.lights.frames.map(source => source.stat))
    + sets.flat_map(set => set.group.frames.map(source => source.stat))
}

// Returns two positions that have the same file, whatever names it was opened by.
fn find_same_file(stats: [io.Stat]) -> (Size, Size)? {
  claim (result is none) == are_different_files(stats)

  var seen = Map<(Int, Int), Size>()
  for at, stat in stats {
    // `seen` has just the files so far.
    invariant every i in 0..at { seen.has((stats[i].device, stats[i].inode)) }
    invariant every key, i in seen { i < at and key == (stats[i].device, stats[i].inode) }

    identity = (stat.device, stat.inode)
    if seen.get(identity) is some(earlier) { return (earlier, at) }
    seen[identity] = at
  }

  none
}

fn check_frame(other: Frame, first: Frame, rules: Rules) {
  header = other.header
  if header.shape != first.header.shape or header.max_value != first.header.max_value {
    fail other.invalid("it's {describe(header)}, but {first.name()} is {describe(first.header)}")
  }

  // Otherwise, clipped values would pass for usable ones.
  if rules.saturation > header.max_value {
    fail other.invalid("its values stop at {header.max_value}, which is below --saturation")
  }
}

fn describe(header: Header) -> Text {
  "{header.shape.width}x{header.shape.height} with values up to {header.max_value}"
}

pub fn Stack.divide(self, max_workers: Int) -> Division {
  Division(@shape.area(), @most_frames(), max_workers)
}

// How many darks or flats are listed.
pub fn Stack.total(self, kind: SetKind) -> Int {
  @sets.sum(set => if set.kind == kind { set.group.frames.size } else { 0 })
}

// The most frames that any burst has.
pub fn Stack.most_frames(self) -> Int {
  @bursts.map(burst => burst.lights.frames.size).max() else panic("a stack has a burst")
}

// Fails if any frame has been written to since it was opened.
pub fn Stack.check_unchanged(self) {
  claim if succeeds { @was_found_unchanged() }

  for burst in @bursts { burst.lights.check_unchanged() }
  for set in @sets { set.group.check_unchanged() }
}

pub spec fn Stack.was_found_unchanged(self) -> Bool {
  (every burst in @bursts { burst.lights.was_found_unchanged() })
    and (every set in @sets { set.group.was_found_unchanged() })
}
