// Sorts the listed frames into bursts and sets, and has all the rules about which of those can be
// used. `parse` applies the ones that need only the list, and `check_options` the rest.
import ./exposure { Exposure, Gain }
import ./frame_list { Entry, Invalid, Kind, at_line }
import ./network

// All the lights of one exposure time.
pub data ListedBurst { exposure: Exposure, gain: Gain, entries: List<Entry> }

pub type SetKind = Kind where it is not :light

// All the darks of one exposure time, or all the flats.
pub data ListedSet { kind: SetKind, exposure: Exposure, entries: List<Entry> }

pub data Plan { bursts: List<ListedBurst>, sets: List<ListedSet> }

pub fn Plan.entries(self) -> List<Entry> {
  @bursts.flat_map(burst => burst.entries) + @sets.flat_map(set => set.entries)
}

// Returns at least one burst, with the longest exposure first.
pub fn parse(text: Str) -> Plan {
  claim if succeeds { result.bursts.size > 0 }
  claim if succeeds {
    every j in 0..result.bursts.size {
      every i in 0..j {
        not result.bursts[j].exposure.is_longer_than(result.bursts[i].exposure)
      }
    }
  }

  claim if succeeds {
    every burst in result.bursts {
      burst.exposure.has_gain(result.bursts[0].exposure, burst.gain)
    }
  }

  groups = group_frames(text)
  if groups.is_empty() { fail Invalid { message: "it lists no frames" } }

  var exposures = List<Exposure>(), sets = List<ListedSet>()
  for (kind, time), entries in groups {
    if kind is :light {
      exposures.push(time)
    } else {
      sets.push(ListedSet { kind, exposure: time, entries })
    }
  }

  exposures.sort_with((a, b) => a.is_longer_than(b))
  longest = exposures.first() else fail Invalid { message: "it lists no lights" }
  bursts = exposures.map(time => {
    gain = time.gain_to(longest) else fail Invalid {
      message: "{longest.text()} s is over {exposure.max_ratio} times as long as {time.text()} s",
    }

    ListedBurst { exposure: time, gain, entries: groups[(:light, time)] }
  })

  check_times(sets, Set.of(exposures))
  Plan { bursts, sets }
}

fn check_times(sets: [ListedSet], burst_times: Set<Exposure>) {
  flat_times = sets.filter_map(set => if set.kind is :flat { set.exposure } else { none })
  if flat_times is [one, other, ..] {
    fail Invalid {
      message: "the flats have different exposure times, {one.text()} s and {other.text()} s",
    }
  }

  for set in sets {
    if not (burst_times.has(set.exposure) or flat_times.has(set.exposure)) {
      fail Invalid {
        message: "it lists darks of {set.exposure.text()} s, but no lights or flats of that time",
      }
    }
  }
}

fn group_frames(text: Str) -> Map<(Kind, Exposure), List<Entry>> {
  var groups = Map<(Kind, Exposure), List<Entry>>()
  frame_list.each_row(text, row => {
    edit entries = groups.get_or_insert((row.kind, row.exposure), [])
    if entries.size == network.max_inputs {
      fail at_line(row.line, "{row.kind.group_name} can have at most {network.max_inputs} frames")
    }

    entries.push(row.entry)
  })

  groups
}

// Fails if the sets can't be used with this --trim and --black.
pub fn Plan.check_options(self, trim: network.InputCount, black: u16?) {
  @check_black(black)
  @check_trim(trim)
}

spec fn Plan.has_darks_for(self, time: Exposure) -> Bool {
  any set in @sets { set.kind is :dark and set.exposure == time }
}

// Darks take the sensor's level out of their own exposure, so a default of 0 would leave it in just
// the others.
fn Plan.check_black(self, given: u16?) {
  claim succeeds
    == (given is not none
      or (every set in @sets { set.kind is not :dark })
      or ((every burst in @bursts { @has_darks_for(burst.exposure) })
        and (every set in @sets { @has_darks_for(set.exposure) })))

  if given is not none { return }
  dark_times = Set.of(@sets.filter_map(set => if set.kind is :dark { set.exposure } else { none }))
  if dark_times.is_empty() { return }
  for burst in @bursts {
    if not dark_times.has(burst.exposure) { fail needs_black(:light, burst.exposure) }
  }

  for set in @sets {
    if not dark_times.has(set.exposure) { fail needs_black(set.kind, set.exposure) }
  }
}

fn needs_black(kind: Kind, time: Exposure) -> Invalid {
  Invalid {
    message: "it lists darks, but none for the {kind.name}s of {time.text()} s,"
      + " so --black has to be given",
  }
}

// Fails if the trim would leave nothing of a set.
fn Plan.check_trim(self, trim: network.InputCount) {
  set = @sets.first_where(set => set.entries.size <= 2 * trim) else return
  fail Invalid {
    message: "{set.kind.group_name} needs {2 * trim + 1} frames with --trim {trim},"
      + " but the one of {set.exposure.text()} s has {set.entries.size}",
  }
}
