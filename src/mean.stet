// The plain mean of some valid pixels, which are added one at a time.
import ./bilinear { Value }

pub type Mean {
  pub readonly count: Size = 0,
  pub readonly smallest: F32 = F32.infinity(),
  pub readonly largest: F32 = -F32.infinity(),
  sum: F64 = 0.0,
}
  claim if @count == 0 {
    @smallest == F32.infinity() and @largest == -F32.infinity()
  } else {
    @smallest.is_finite() and @largest.is_finite() and @smallest <= @largest
  }

pub fn Mean.new() -> Mean { Mean {} }

pub fn Mean.add(edit self, value: Value) {
  @count += 1
  @sum += F64(value)
  if value < @smallest { @smallest = value }
  if value > @largest { @largest = value }
}

// Returns none if nothing was added.
pub fn Mean.value(self) -> Value? {
  claim (result is none) == (@count == 0)
  claim if result is some(value) { @smallest <= value <= @largest }
  claim if @smallest <= F32(@sum / F64(@count)) <= @largest { result == F32(@sum / F64(@count)) }

  if @count == 0 { return none }

  // The exact quotient is in the values' range. This keeps rounding from ever taking it out.
  value = F32(@sum / F64(@count))
  if value > @largest { @largest } else if value >= @smallest { value } else { @smallest }
}
