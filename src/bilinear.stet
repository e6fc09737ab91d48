// Blends a point's four neighbouring pixels, leaving out those that are nodata.

// Weights are whole numbers, so that adding them up and comparing them with a threshold is exact.
pub const full_weight = 1 << 32
pub type Weight = Int where 0 <= it <= full_weight

// The share of the full weight that has to come from valid neighbours.
pub type Threshold = F64 where 0.0 < it <= 1.0, "must be above 0 and at most 1"

pub type Value = F32 where it.is_finite()

// `value` is none for nodata.
pub data Neighbour { value: Value?, weight: Weight }

// Returns the mean of the valid neighbours, or none if they have too little weight.
pub fn blend(neighbours: [Neighbour; 4], threshold: Threshold) -> F32? {
  claim (result is not none) == (F64(valid_weight(neighbours)) >= threshold * F64(full_weight))
  claim if result is some(value) { is_within(neighbours, value) }
  claim if result is some(value) and is_within(neighbours, mean(neighbours)) {
    value == mean(neighbours)
  }

  var tally = Tally {}
  tally.add(neighbours[0])
  tally.add(neighbours[1])
  tally.add(neighbours[2])
  tally.add(neighbours[3])
  if F64(tally.weight) < threshold * F64(full_weight) { return none }

  // The exact quotient is in the neighbours' range. This keeps rounding from ever taking it out.
  value = F32(tally.sum / F64(tally.weight))
  if value > tally.largest {
    tally.largest
  } else if value >= tally.smallest {
    value
  } else {
    tally.smallest
  }
}

// Totals over the valid neighbours.
type Tally {
  weight: Int = 0,
  sum: F64 = 0.0,
  smallest: F32 = F32.infinity(),
  largest: F32 = -F32.infinity(),
}

fn Tally.add(edit self, neighbour: Neighbour) {
  if neighbour.value is some(value) {
    @weight += neighbour.weight
    @sum += F64(value) * F64(neighbour.weight)
    @smallest = min(@smallest, value)
    @largest = max(@largest, value)
  }
}

// The terms that the claims use, from the words of SPEC.md.

spec fn valid_weight(neighbours: [Neighbour; 4]) -> Int {
  neighbours.sum(neighbour => if neighbour.value is none { 0 } else { neighbour.weight })
}

spec fn mean(neighbours: [Neighbour; 4]) -> F32 {
  [first, second, third, fourth] = neighbours
  sum = plus_share(plus_share(plus_share(plus_share(0.0, first), second), third), fourth)
  F32(sum / F64(valid_weight(neighbours)))
}

spec fn plus_share(sum: F64, neighbour: Neighbour) -> F64 {
  if neighbour.value is some(value) { sum + F64(value) * F64(neighbour.weight) } else { sum }
}

// Whether `value` is between the smallest and the largest valid neighbour.
spec fn is_within(neighbours: [Neighbour; 4], value: F32) -> Bool {
  neighbours.any(neighbour => neighbour.value is some(low) and low <= value)
    and neighbours.any(neighbour => neighbour.value is some(high) and high >= value)
}
