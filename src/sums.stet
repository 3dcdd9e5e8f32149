// Adds up the rows of a set of plants, for a whole batch of shuffles at once.
import bitset { BitSet }
import masks
import ./rows { Lanes, batch_size, value_of }

// A set of plants, with its bits in the open. The prover can't see into a BitSet's own words.
pub type PlantBits { words: List<u64>, pub readonly plants: ProofOnly<BitSet> }
  claim every plant: Int { @plants.has(plant) == is_set(@words, plant) }

pub fn PlantBits.new(plants: BitSet) -> PlantBits {
  claim identical(result.plants, proof_only(plants))

  listed = plants.list()
  var words = List<u64>.filled(if listed.last() is some(last) { last / 64 + 1 } else { 0 }, 0)
  for at, plant in listed {
    invariant every other: Int {
      is_set(words, other) == any done in 0..at { listed[done] == other }
    }

    words[plant / 64] |= u64(1) << (plant % 64)
  }

  PlantBits { words, plants: proof_only(plants) }
}

pub fn PlantBits.count(self) -> Int { @words.sum(word => word.count_ones()) }

spec fn is_set(words: [u64], plant: Int) -> Bool {
  0 <= plant < 64 * words.size and has_bit(words[plant / 64], plant % 64)
}

// What the set's plants before `end` add up to in one shuffle.
pub spec fn total(rows: [Lanes], plants: BitSet, lane: Int, end: Int) -> Int {
  decreases end

  if end <= 0 { return 0 }
  last = end - 1
  total(rows, plants, lane, last)
    + if last < rows.size and plants.has(last) { value_of(rows, last, lane) } else { 0 }
}

pub type Direction = add | subtract

// Adds these plants' rows to the sums, or subtracts them.
pub inline fn PlantBits.apply(self, direction: Direction, rows: [Lanes], edit sums: Lanes) {
  claim every lane in 0..batch_size {
    sums[lane] == (old sums)[lane] + signed(direction, total(rows, @plants, lane, rows.size))
  }

  for at, word in @words {
    // The sums have taken in every plant of the earlier words.
    invariant every lane in 0..batch_size {
      sums[lane] == (old sums)[lane] + signed(direction, total(rows, @plants, lane, 64 * at))
    }

    var left = word
    spec var from = 0  // The word's bits before this one are done.
    while left != 0 {
      invariant 0 <= from <= 64
      invariant every bit in 0..64 { has_bit(left, bit) == (bit >= from and has_bit(word, bit)) }
      invariant every lane in 0..batch_size {
        sums[lane]
          == (old sums)[lane] + signed(direction, total(rows, @plants, lane, 64 * at + from))
      }

      bit = masks.first_set_bit(left)
      prove bit >= from and @plants.has(64 * at + bit)
      proof skip(rows, @plants, 64 * at + from, 64 * at + bit)
      apply_row(direction, rows[64 * at + bit], edit sums)
      left = masks.clear_first_set_bit(left)
      spec from = bit + 1
    }
  }

  proof skip(rows, @plants, min(64 * @words.size, rows.size), max(64 * @words.size, rows.size))
}

inline fn apply_row(direction: Direction, row: Lanes, edit sums: Lanes) {
  claim every lane in 0..batch_size {
    sums[lane] == (old sums)[lane] + signed(direction, row[lane])
  }

  for lane in 0..batch_size {
    if direction is :add { sums[lane] += row[lane] } else { sums[lane] -= row[lane] }
  }
}

pub spec fn signed(direction: Direction, amount: Int) -> Int {
  if direction is :add { amount } else { -amount }
}

// Passing over plants that aren't in the set changes no total.
proof fn skip(rows: [Lanes], plants: BitSet, from: Int, to: Int) {
  require 0 <= from <= to
  require every plant in from..to { plant >= rows.size or not plants.has(plant) }
  claim every lane in 0..batch_size {
    total(rows, plants, lane, to) == total(rows, plants, lane, from)
  }

  decreases to - from

  if from < to { skip(rows, plants, from, to - 1) }
}
