// Works out each burst's correction from the darks and flats. The frames' offsets can be any size,
// so the results are held for the whole sensor, at four bytes a position.
import cores
import ./average { Rules, fractions }
import ./band { Band, Recipe }
import ./burst { Burst }
import ./correction { Factor, Level, PerPosition, bad, unit_factor }
import ./division { Division }
import ./exposure { Exposure }
import ./frame
import ./group { Files, Group, frame_stride }
import ./model
import ./network { Network, lanes }
import ./plan { ListedSet, SetKind }

// The darks of one exposure time, or the flats.
pub data FrameSet { kind: SetKind, exposure: Exposure, group: Group }

pub fn FrameSet.open(folder: Path, listed: ListedSet, rules: Rules) -> FrameSet {
  recipe = Recipe { sorter: Network(listed.entries.size), rules: Rules { ..rules, min_frames: 1 } }
  FrameSet {
    kind: listed.kind,
    exposure: listed.exposure,
    group: Group.open(folder, listed.entries, recipe),
  }
}

pub fn darks_of(sets: [FrameSet], time: Exposure) -> read FrameSet? {
  sets.first_where(set => set.kind is :dark and set.exposure == time)
}

pub fn flats_of(sets: [FrameSet]) -> read FrameSet? { sets.first_where(set => set.kind is :flat) }

pub spec fn is_corrected(sets: [FrameSet], time: Exposure) -> Bool {
  any set in sets {
    set.kind is :flat or (set.kind is :dark and set.exposure == time)
  }
}

// Gives a correction to each burst that needs one, and returns how many positions the flats make
// bad.
pub fn calibrate(edit bursts: [Burst], sets: [FrameSet], area: Size, black: u16) -> Int {
  claim every at, burst in bursts { burst.is_same_but_for_correction((old bursts)[at]) }
  claim every at, burst in bursts {
    if succeeds and (old bursts)[at].lights.recipe.correction is none {
      (burst.lights.recipe.correction is not none) == is_corrected(sets, burst.exposure)
    }
  }

  has_flats = flats_of(sets) is not none
  factors = Frozen.of(flat_factors(sets, area, black))
  for edit burst in bursts {
    if has_flats or darks_of(sets, burst.exposure) is not none {
      burst.lights.correct_with(dark_levels(sets, burst.exposure, area, black), factors)
    }
  }

  factors.listed.count(factor => factor == bad)
}

fn flat_factors(sets: [FrameSet], area: Size, black: u16) -> PerPosition<Factor> {
  flats = flats_of(sets) else return PerPosition { elsewhere: unit_factor }
  darks = dark_levels(sets, flats.exposure, area, black)
  PerPosition {
    listed: correction.factors_from(average_of(flats.group, area), darks),
    elsewhere: bad,
  }
}

fn dark_levels(sets: [FrameSet], time: Exposure, area: Size, black: u16) -> PerPosition<Level> {
  darks = darks_of(sets, time) else return PerPosition { elsewhere: i32(black) * fractions }
  PerPosition { listed: average_of(darks.group, area), elsewhere: bad }
}

// Returns a set's average at each position, working on all cores.
fn average_of(set: Group, area: Size) -> List<Level> {
  division = Division(area, set.frames.size, cores.count())
  band_size = division.band_blocks * lanes
  var levels = List<Level>()
  levels.reserve(area)
  cores.fold(
    List.filled_by(area.ceil_div(band_size), number => number * band_size),
    :in_order,
    levels,
    first => average_band(set, first, min(band_size, area - first), division.batch_blocks),
    (edit earlier, take later) => earlier.append(later),
  )
}

// A set has no offsets, black or gain, so its average is the picture that it gives.
fn average_band(set: Group, first: Size, size: Size, batch_blocks: Size) -> List<Level> {
  require set.recipe.black == 0, set.recipe.gain == exposure.unit_gain
  require set.recipe.correction is none, set.recipe.rules.min_frames == 1
  claim if succeeds { frame.Frame.read_fully never failed }
  claim if succeeds { result.size == size }
  claim every files: Files {
    if succeeds and set.is_in(files) {
      every at, level in result {
        level == model.set_average(set.values(files, first + at), set.recipe.rules)
      }
    }
  }

  var buffer = List.filled(set.frames.size * frame_stride(batch_blocks), u8(0))
  var averaged = Band()
  averaged.reset(size.ceil_div(lanes))
  _ = set.fill_all(edit averaged, first, averaged.marked_batches(batch_blocks), edit buffer)
  List.filled_by(size, at => {
    value = Int.wrap(averaged.picture.load_be64(8 * at))
    if value == exposure.marked { bad } else { i32(value) }
  })
}
