// A burst is all the lights of one exposure time.
import ./average { Rules }
import ./band { Recipe }
import ./exposure { Exposure }
import ./group { Group }
import ./network { Network }
import ./plan { ListedBurst }

pub data Burst { exposure: Exposure, lights: Group }

pub fn Burst.open(folder: Path, listed: ListedBurst, rules: Rules, black: u16) -> Burst {
  recipe = Recipe { sorter: Network(listed.entries.size), rules, black, gain: listed.gain }
  Burst { exposure: listed.exposure, lights: Group.open(folder, listed.entries, recipe) }
}

pub spec fn Burst.is_same_but_for_correction(self, other: Burst) -> Bool {
  @exposure == other.exposure and @lights.is_same_but_for_correction(other.lights)
}
