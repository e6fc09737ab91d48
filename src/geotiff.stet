// The header that makes a GeoTIFF of the 32-bit floats that follow it, row by row from the top.
import ./grid { Transform }
import ./raster { bytes_per_pixel }

// A TIFF's offsets have 32 bits, which is enough for 2 GiB of pixels.
pub const max_pixels = 1 << 29

// A reader may load a strip of rows whole. This size keeps their list to some thousands.
const pixels_per_strip = 1 << 18

pub fn header(width: Size, height: Size, transform: Transform) -> List<u8> {
  require width >= 1 and height >= 1 and width * height <= max_pixels

  // The header's size doesn't depend on where the pixels start.
  size = encode(fields(width, height, transform, 0)).size
  encode(fields(width, height, transform, size))
}

// The tags have to be in order.
fn fields(width: Size, height: Size, transform: Transform, pixels_at: Size) -> List<Field> {
  rows = min(pixels_per_strip.ceil_div(width), height)
  (strips, row_bytes) = (height.ceil_div(rows), width * bytes_per_pixel)
  strip_sizes = List.filled_by(strips, i => min(rows, height - i * rows) * row_bytes)
  [x, x_per_column, x_per_row, y, y_per_column, y_per_row] = transform
  matrix = [
    [x_per_column, x_per_row, 0.0, x],
    [y_per_column, y_per_row, 0.0, y],
    [0.0, 0.0, 0.0, 0.0],
    [0.0, 0.0, 0.0, 1.0],
  ].flat_map(row => copy row[..])

  [
    longs(256, [width]),  // ImageWidth
    longs(257, [height]),  // ImageLength
    shorts(258, [32]),  // BitsPerSample
    shorts(259, [1]),  // Compression: none
    shorts(262, [1]),  // PhotometricInterpretation: black is zero
    longs(273, List.filled_by(strips, i => pixels_at + i * rows * row_bytes)),  // StripOffsets
    shorts(277, [1]),  // SamplesPerPixel
    longs(278, [rows]),  // RowsPerStrip
    longs(279, strip_sizes),  // StripByteCounts
    shorts(284, [1]),  // PlanarConfiguration: one plane
    shorts(339, [3]),  // SampleFormat: floats
    doubles(34_264, matrix),  // ModelTransformation
    shorts(34_735, [1, 1, 0, 1, 1025, 0, 1, 1]),  // GeoKeyDirectory: only that a pixel is an area
    ascii(42_113, "nan"),  // GDAL_NODATA
  ]
}

// `kind` is TIFF's number for the type of the `count` values in `bytes`.
data Field { tag: u16, kind: u16, count: Size, bytes: List<u8> }

fn ascii(tag: u16, text: Str) -> Field {
  Field { tag, kind: 2, count: text.size + 1, bytes: concat([text, "\0"]) }
}

fn shorts(tag: u16, values: [u16]) -> Field {
  var bytes = List<u8>()
  for value in values { bytes.put_le16(value) }
  Field { tag, kind: 3, count: values.size, bytes }
}

fn longs(tag: u16, values: [Int]) -> Field {
  var bytes = List<u8>()
  for value in values { bytes.put_le32(u32(value)) }
  Field { tag, kind: 4, count: values.size, bytes }
}

fn doubles(tag: u16, values: [F64]) -> Field {
  var bytes = List<u8>()
  for value in values { bytes.put_le64(value.bits()) }
  Field { tag, kind: 12, count: values.size, bytes }
}

// A field's values go in its entry if they fit in four bytes, and otherwise after the directory.
fn encode(fields: [Field]) -> List<u8> {
  var directory: List<u8> = ['I', 'I', 42, 0, 8, 0, 0, 0], values = List<u8>()
  directory.put_le16(u16(fields.size))
  values_at = (directory.size + 12 * fields.size + 4).round_up(8)
  for field in fields {
    directory.put_le16(field.tag)
    directory.put_le16(field.kind)
    directory.put_le32(u32(field.count))
    if field.bytes.size <= 4 {
      directory.extend(field.bytes)
      directory.grow_by(4 - field.bytes.size, 0)
    } else {
      directory.put_le32(u32(values_at + values.size))
      values.extend(field.bytes)
      values.grow_to(values.size.round_up(8), 0)
    }
  }

  directory.grow_to(values_at, 0)  // The first four zeros say that no directory follows.
  directory + values
}
