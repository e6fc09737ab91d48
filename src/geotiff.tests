import ./pixels

fn number_at(file: [u8], at: Int, kind: Int) -> F64 {
  match kind {
    2 => F64(file[at])
    3 => F64(file.le16(at) else panic("a short is cut off"))
    4 => F64(file.le32(at) else panic("a long is cut off"))
    12 => F64.from_bits(file.le64(at) else panic("a double is cut off"))
    else => panic("the type is unknown")
  }
}

fn whole(number: F64) -> Int { number.to_int() else panic("it's too large") }

// Reads each tag's values, as TIFF 6.0 says to.
pub fn read_tags(file: [u8]) -> Map<Int, List<F64>> {
  expect file.starts_with("II*\0")
  directory = whole(number_at(file, 4, 4))
  count = whole(number_at(file, directory, 3))
  expect number_at(file, directory + 2 + 12 * count, 4) == 0.0

  var tags = Map<Int, List<F64>>()
  for i in 0..count {
    entry = directory + 2 + 12 * i
    (tag, kind) = (whole(number_at(file, entry, 3)), whole(number_at(file, entry + 2, 3)))
    size = match kind {
      2 => 1
      3 => 2
      4 => 4
      else => 8
    }

    values = whole(number_at(file, entry + 4, 4))
    at = if values * size <= 4 { entry + 8 } else { whole(number_at(file, entry + 8, 4)) }
    expect at % 2 == 0
    tags[tag] = List.filled_by(values, j => number_at(file, at + j * size, kind))
  }

  expect tags.keys().is_sorted()
  tags
}

pub fn read_pixels(file: [u8]) -> List<F32?> {
  tags = read_tags(file)
  var found = List<F32?>()
  for i, at in tags[273] {
    found.append(pixels.decode(file[whole(at)..whole(at + tags[279][i])]))
  }

  expect F64(found.size) == tags[256][0] * tags[257][0]
  found
}

// Returns where a position in the pixels is on the map.
pub fn locate(file: [u8], column: F64, row: F64) -> (F64, F64) {
  m = read_tags(file)[34_264]
  (m[0] * column + m[1] * row + m[3], m[4] * column + m[5] * row + m[7])
}

const turned: Transform = [106.0, 3.0, 5.0, 208.0, 4.0, -2.0]

test "the file is one band of plain floats, with its transform and NaN as nodata" {
  file = header(2, 1, turned) + pixels.encode([1.0, F32.nan()])
  expect read_pixels(file) == [1.0, none]
  expect locate(file, 0.0, 0.0) == (106.0, 208.0) and locate(file, 2.0, 1.0) == (117.0, 214.0)

  tags = read_tags(file)
  expect [258, 259, 277, 339].map(tag => tags[tag][0]) == [32.0, 1.0, 1.0, 3.0]
  expect tags[42_113] == "nan\0".bytes.map(byte => F64(byte))
  expect tags[34_264].size == 16 and tags[34_735][3..] == [1.0, 1025.0, 0.0, 1.0, 1.0]
}

test "the strips follow the header and one another, whatever the shape" {
  (width, height) =
    each((1, 1), (513, 512), (1000, 1000), (32_768, 16_384), (max_pixels, 1), (1, max_pixels))
  start = header(width, height, turned)
  tags = read_tags(start)
  rows = whole(tags[278][0])
  expect tags[273].size == height.ceil_div(rows) and start.size < 20_000

  var end = start.size
  for i, at in tags[273] {
    expect whole(at) == end and whole(tags[279][i]) == 4 * width * min(rows, height - i * rows)
    end += whole(tags[279][i])
  }

  expect end == start.size + 4 * width * height
}
