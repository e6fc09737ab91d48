// Converts between pixels and their bytes, for tests.

pub fn encode(pixels: [F32]) -> List<u8> {
  var bytes = List<u8>()
  for pixel in pixels { bytes.put_le32(pixel.bits()) }
  bytes
}

// NaN comes back as none, so that results can be compared.
pub fn decode(bytes: [u8]) -> List<F32?> {
  expect bytes.size % 4 == 0
  List.filled_by(bytes.size / 4, i => {
    value = F32.from_bits(bytes.le32(4 * i) else panic("it's in range"))
    if value.is_nan() { none } else { some(value) }
  })
}
