// The route by which a crew downloads a mosaic. The GeoTIFF is put together from its cells as it's
// sent.
import error
import server/attachments
import server/http { Request, SignedIn }
import server/verbs { Verbs }
import ./access { Crew }
import ./cells
import ./geotiff
import ./pixel_files
import ./rect { Rect }
import ./state { database }

pub fn add_routes(edit router: http.Router<Text>) {
  router.stream("GET /mosaics/:id/geotiff", download)
}

// A download holds about this many pixels, for as long as its client takes to read them.
const pixels_per_piece = 1 << 14

fn download(caller: SignedIn<Text>, edit out: http.Stream, request: Request, id: Str) {
  crew = access.crew_for(caller)
  mosaic = database.read(request, state => crew.mosaic(state, id))
  _ = cell_file(crew, id, 0)  // This fails while it's waiting.

  area = mosaic.area
  header = geotiff.header(area.width, area.height, mosaic.transform)
  out.send_with(http.user_file_download("image/tiff", "{mosaic.name}.tif", []), to => {
    to.set_length(header.size + area.byte_count())
    to.add(header)

    // A piece is some whole rows, or part of one.
    (width, height) = (min(area.width, pixels_per_piece), max(pixels_per_piece / area.width, 1))
    for down in 0..area.height.ceil_div(height) {
      for across in 0..area.width.ceil_div(width) {
        piece = Rect {
          column: area.column + across * width,
          row: area.row + down * height,
          width,
          height,
        }

        to.add(read(crew, id, area, area.overlap(piece) else panic("it starts inside")))
      }
    }
  })
}

fn read(crew: Crew, id: Str, area: Rect, piece: Rect) -> List<u8> {
  var bytes = List.filled(piece.byte_count(), u8(0))
  for number in cells.under(area, piece) {
    cell = cells.at(area, number)
    part = cell.overlap(piece) else panic("it's under the piece")
    piece.paste(edit bytes, part, pixel_files.read(cell_file(crew, id, number), cell, part))
  }

  bytes
}

fn cell_file(crew: Crew, id: Str, number: Int) -> attachments.File {
  crew.cell_of(database.state(), id, number)
    else fail error.conflict("the mosaic hasn't been made yet", "not_ready")
}
