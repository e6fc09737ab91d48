// The routes by which a crew looks at a flight's tiles, downloads them and deletes one.
import error
import json { Json }
import server/attachments
import server/http { Request, Response, SignedIn }
import server/verbs { Verbs }
import ./access
import ./grid { Transform, Window }
import ./paging { Paging }
import ./state { database, State, Status, Tile, TileKey }

pub fn add_routes(edit router: http.Router<Text>) {
  router.read("GET /flights/:id/tiles", list)
  router.read("GET /flights/:id/tiles/:name", show)
  router.stream("GET /flights/:id/tiles/:name/original", download_original)
  router.stream("GET /flights/:id/tiles/:name/reprojected", download_result)
  router.write("DELETE /flights/:id/tiles/:name", delete)
}

data OriginalView { width: Int, height: Int, transform: Transform, nodata: F32?, sha256: Text }
data ResultView { column: Int, row: Int, width: Int, height: Int, transform: Transform }

pub data TileView {
  name: Text,
  status: Status,
  uploaded_at: Moment,
  original: OriginalView,
  reprojected: ResultView,
}

pub TileView is Json

data TilePage is Json { tiles: List<TileView>, next: Text? }

pub fn view(state: State, key: TileKey, tile: Tile) -> TileView {
  status: Status = if state.results.has(key) { :done } else { :waiting }
  (layout, window) = (tile.layout, tile.window)
  original = OriginalView {
    width: layout.width,
    height: layout.height,
    transform: layout.transform,
    nodata: layout.nodata,
    sha256: tile.original.sha256,
  }

  Window { column, row, width, height, transform } = window
  reprojected = ResultView { column, row, width, height, transform }
  TileView { name: key.2, status, uploaded_at: tile.uploaded_at, original, reprojected }
}

fn list(caller: SignedIn<Text>, request: Request, id: Str, paging: Paging) -> TilePage {
  database.read(request, state => {
    crew = access.crew_for(caller)
    _ = crew.flight(state, id)  // This fails unless the crew has such a flight.
    rows = state.tiles.all().under((crew.id(), id))
    page = rows.page(paging.from, paging.limit, (key, stored) => {
      some(view(state, key, try crew.read(stored)))
    })

    TilePage { tiles: page.items, next: page.next }
  })
}

fn show(caller: SignedIn<Text>, request: Request, id: Str, name: Str) -> TileView {
  database.read(request, state => find(state, access.crew_for(caller), id, name))
}

pub fn find(state: State, crew: access.Crew, id: Str, name: Str) -> TileView {
  view(state, (crew.id(), id, name), crew.tile(state, id, name))
}

fn download_original(
  caller: SignedIn<Text>,
  edit out: http.Stream,
  request: Request,
  id: Str,
  name: Str,
) {
  tile = database.read(request, state => access.crew_for(caller).tile(state, id, name))
  send(request, tile.original, "{name}.f32", edit out)
}

fn download_result(
  caller: SignedIn<Text>,
  edit out: http.Stream,
  request: Request,
  id: Str,
  name: Str,
) {
  found = database.read(request, state => access.crew_for(caller).result_of(state, id, name))
  file = found else fail error.conflict("the tile hasn't been reprojected yet", "not_ready")
  send(request, file, "{name}.reprojected.f32", edit out)
}

fn send(request: Request, file: attachments.File, file_name: Str, edit out: http.Stream) {
  folder = database.upload_folder()
  attachments.send(request, folder, file, "application/octet-stream", file_name, edit out)
}

fn delete(caller: SignedIn<Text>, request: Request, id: Str, name: Str) -> Response {
  database.write(request, caller, (state, tx) => {
    crew = access.writer_for(tx)
    _ = crew.tile(state, id, name)  // This fails unless the crew has such a tile.
    if crew.is_picked(state, id, name) {
      fail error.conflict("a mosaic that's waiting has picked this tile", "in_use")
    }

    tx.allow_when_full()  // A flight's first deletion adds a row.
    state.remove_tile((crew.id(), id, name))
    http.empty(204)
  })
}
