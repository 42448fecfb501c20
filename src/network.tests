import random

// Row `at` has bit `at` of the numbers from `first` on, one in each lane.
fn bit_rows(first: Int, size: Int) -> List<Row<u16>> {
  var rows = List.filled(size, [u16(0); lanes])
  for at, edit row in rows {
    for k in 0..lanes { row[k] = u16(((first + k) >> at) & 1) }
  }

  rows
}

// A network that sorts every input of zeros and ones sorts every input.
test "networks of up to 20 inputs sort every input of zeros and ones" {
  set_time_limit(120s)
  inputs = each(0..=20)
  network = Network<u16>(inputs)
  for first in 0..1 << inputs by lanes {
    var rows = bit_rows(first, inputs), misplaced = 0
    network.sort(edit rows)
    for k in 0..lanes {
      zeros = inputs - u32((first + k) % (1 << inputs)).count_ones()
      for at, row in rows { misplaced += Int(row[k] != Int(at >= zeros)) }
    }

    expect misplaced == 0
  }
}

fn expect_sorted_lanes(inputs: InputCount, seed: u64, levels: Int) {
  var rng = random.new(seed), rows = List.filled(inputs, [u16(0); lanes])
  for edit row in rows {
    for edit value in row { value = u16(rng.below(levels)) }
  }

  before = copy rows
  Network<u16>(inputs).sort(edit rows)
  for k in 0..lanes {
    expect rows.map(row => row[k]) == before.map(row => row[k]).sorted()
  }
}

test "each lane ends up as a plain sort leaves it" (size: u8, seed: u64, has_ties: Bool) {
  expect_sorted_lanes(size % 70, seed, if has_ties { 3 } else { 65_536 })
}

test "every size of the last group is sorted" { expect_sorted_lanes(each(0..=65), 1, 65_536) }

test "long bursts are sorted too" { expect_sorted_lanes(each(127, 128, 129, 300), 1, 65_536) }

// His networks for 32, 64 and 128 inputs have 191, 543 and 1,471 comparators.
test "the merges have Batcher's sizes" {
  expect [0, 32, 64, 128].map(n => Network<u16>(n).comparators.size)
    == [0, 0, 543 - 2 * 191, 1471 - 4 * 191]
}

type Signed = i32 where -1_000_000 <= it <= 1_000_000
Signed is Sortable { largest = 1_000_000 }

test "wider values are sorted too, with their signs" {
  var rng = random.new(1), rows = List<Row<Signed>>.filled(each(0..=65), [0; lanes])
  for edit row in rows {
    for edit value in row { value = i32(100_000 * (rng.below(21) - 10)) }
  }

  before = copy rows
  Network<Signed>(rows.size).sort(edit rows)
  for k in 0..lanes {
    expect rows.map(row => row[k]) == before.map(row => row[k]).sorted()
  }
}
