// Reads pixels back from a tile's file, or a mosaic's.
//
// server/attachments keeps its files in server/blobs, and has no call of its own to read one back.
import codec
import error
import sha256
import tasks
import server/attachments
import server/blobs
import ./raster { bytes_per_pixel }
import ./rect { Rect }
import ./state { database }

// Returns the pixels of `crop`, from a file that has those of `bounds`.
pub fn read(file: attachments.File, bounds: Rect, crop: Rect) -> List<u8> {
  (kept, stride) = (crop.width * bytes_per_pixel, bounds.width * bytes_per_pixel)
  rows = rows_per_read(bounds, crop)
  var bytes = List<u8>()
  bytes.reserve(crop.byte_count())
  for i in 0..crop.height / rows {
    start = bounds.offset_of(crop.column, crop.row + i * rows)
    var at = 0
    blobs.read(
      database.upload_folder(),
      file.blob,
      start,
      start + (rows - 1) * stride + kept,
      chunk => {
        add_cropped(edit bytes, chunk, at, kept, stride)
        at += chunk.size
      },
    )
  }

  bytes
}

// Adds the first `kept` bytes of each row of `stride`, from a chunk that's `at` bytes into the
// rows.
fn add_cropped(edit bytes: List<u8>, chunk: [u8], at: Int, kept: Int, stride: Int) {
  if kept == stride { return bytes.extend(chunk) }
  var row = -(at % stride)
  while row < chunk.size {
    if row + kept > 0 {
      bytes.extend(chunk[max(row, 0)..min(row + kept, chunk.size)])
    }

    row += stride
  }
}

// Reads a file to its end, and returns false if it's lost or isn't as it was saved. Fails if it
// can't be read just now, which says nothing about the file.
pub fn is_whole(file: attachments.File) -> Bool {
  var hash = sha256.Sha256()
  blobs.read(database.upload_folder(), file.blob, 0, file.blob.size, chunk => {
    if not tasks.yield_now() { fail error.unavailable("the file's check was interrupted") }
    hash.add(chunk)
  }) catch error.Error { cause: :missing | :damaged, .. } {
    return false
  }

  codec.hex(hash.digest()) == file.sha256
}

// As measured, starting a read takes about as long as loading this many pixels.
pub const pixels_per_read = 1 << 13

// A crop is read in one go with the gaps between its rows, unless it's quicker to skip those.
fn rows_per_read(bounds: Rect, crop: Rect) -> Size {
  if bounds.width - crop.width > pixels_per_read { 1 } else { crop.height }
}

// Returns about how long `read` takes, in pixels loaded.
pub fn cost_of(bounds: Rect, crop: Rect) -> Int {
  rows = rows_per_read(bounds, crop)
  crop.height / rows * (pixels_per_read + (rows - 1) * bounds.width + crop.width)
}
