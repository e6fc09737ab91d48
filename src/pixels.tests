// Converts between pixels and their bytes, for tests.

pub fn encode(pixels: [F32]) -> List<u8> {
  var bytes = List<u8>()
  for pixel in pixels { bytes.put_le32(pixel.bits()) }
  bytes
}
