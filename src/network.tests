import random

// Runs the network on 64 inputs of zeros and ones, one in each bit of the wires.
fn Network.sorts_bits(self, take wires: List<u64>) -> Bool {
  for step in @comparators {
    (low, high) = (wires[step.low], wires[step.high])
    wires[step.low] = low & high
    wires[step.high] = low | high
  }

  for i in 1..wires.size {
    if wires[i - 1] & ~wires[i] != 0 { return false }
  }

  true
}

// Between them, the 64 bits of these six wires take every combination of values.
const first_wires: [u64; 6] = [
  0xaaaa_aaaa_aaaa_aaaa,
  0xcccc_cccc_cccc_cccc,
  0xf0f0_f0f0_f0f0_f0f0,
  0xff00_ff00_ff00_ff00,
  0xffff_0000_ffff_0000,
  0xffff_ffff_0000_0000,
]

// A network that sorts every input of zeros and ones sorts every input.
test "networks of up to 20 inputs sort every input of zeros and ones" {
  inputs = each(0..=20)
  network = Network(inputs)
  for rest in 0..1 << max(inputs - 6, 0) {
    wires = List.filled_by(inputs, i => {
      if i < 6 { first_wires[i] } else if (rest >> (i - 6)) & 1 == 1 { ~u64(0) } else { u64(0) }
    })

    expect network.sorts_bits(wires)
  }
}

fn expect_sorted_lanes(inputs: InputCount, seed: u64, levels: Int) {
  var rng = random.new(seed), rows = List.filled(inputs, [u16(0); lanes])
  for edit row in rows {
    for edit value in row { value = u16(rng.below(levels)) }
  }

  before = copy rows
  Network(inputs).sort(edit rows)
  for k in 0..lanes {
    expect rows.map(row => row[k]) == before.map(row => row[k]).sorted()
  }
}

test "each lane ends up as a plain sort leaves it" (size: u8, seed: u64, has_ties: Bool) {
  expect_sorted_lanes(size % 70, seed, if has_ties { 3 } else { 65_536 })
}

test "long bursts are sorted too" { expect_sorted_lanes(each(127, 128, 129, 300), 1, 65_536) }

test "the networks have Batcher's sizes" {
  expect [0, 1, 2, 4, 8, 16, 32].map(n => Network(n).comparators.size) == [0, 0, 1, 5, 19, 63, 191]
}
