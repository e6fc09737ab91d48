// The routes for mosaics. A mosaic is one map, stitched from the tiles of some of a crew's flights.
import error
import json { Json }
import server/http { Created, Reply, Request, Response, SignedIn }
import server/private_rows { Private }
import server/verbs { Verbs }
import ./access
import ./geotiff
import ./grid { Outline, Transform }
import ./mosaic_work
import ./paging { Paging }
import ./rect { Rect }
import ./room
import ./state { database, Draft, Layout, Mosaic, MosaicJob, Name, Pick, Selection, State, Status }
import ./under_way { Need }
import ./worker

pub fn add_routes(edit router: http.Router<Text>) {
  router.write("POST /mosaics", create)
  router.read("GET /mosaics", list)
  router.read("GET /mosaics/:id", show)
  router.write("DELETE /mosaics/:id", delete)
}

const max_tiles = 10_000

type FlightIds = List<Text>
  where 1 <= it.size <= 100 and are_different(it), "must be the ids of 1 to 100 different flights"

fn are_different(ids: [Text]) -> Bool { Set.of(ids).size == ids.size }

type SentWindow = [Int; 4]
  where it[2] >= 1 and it[3] >= 1, "must be a column, a row, and a width and height of at least 1"

data NewMosaic is Json { name: Name, flights: FlightIds, prefix: Text?, window: SentWindow? }

pub data MosaicView is Json {
  id: Text,
  name: Text,
  project: Text,
  status: Status,
  tiles: Int,
  column: Int,
  row: Int,
  width: Int,
  height: Int,
  transform: Transform,
}

data MosaicPage is Json { mosaics: List<MosaicView>, next: Text? }

fn view(state: State, crew: Str, id: Str, mosaic: Mosaic) -> MosaicView {
  Mosaic { name, project, tiles, area, transform } = mosaic
  Rect { column, row, width, height } = area
  status: Status = if state.drafts.has((crew, id)) { :waiting } else { :done }
  MosaicView { id, name, project, status, tiles, column, row, width, height, transform }
}

fn create(caller: SignedIn<Text>, request: Request, new: NewMosaic) -> Response {
  // A change can't measure the room, so the tiles are picked before it.
  (planned, _hold) = prepare(caller, request, new) catch error.Error(refusal) {
    // A repeat under an idempotency key gets its first answer instead.
    return database.write(request, caller, (_, _) => fail refusal)
  }

  database.write(request, caller, (state, tx) => {
    crew = access.writer_for(tx)
    Plan { mosaic, draft, .. } = revise(planned, state, crew, new)
    id = tx.new_id()
    state.mosaics.insert((crew.id(), id), Private(crew.id(), mosaic))
    state.drafts.insert((crew.id(), id), Private(crew.id(), draft))
    worker.add_mosaic_job(edit tx, MosaicJob { crew: crew.id(), id })
    Created(view(state, crew.id(), id, mosaic)).respond()
  })
}

// `deleted` is how many tiles its flights had lost by then.
data Plan { mosaic: Mosaic, draft: Draft, deleted: Int }

fn prepare(caller: SignedIn<Text>, request: Request, new: NewMosaic) -> (Plan, room.Hold) {
  planned = database.read(request, state => {
    crew = access.crew_for(caller)
    picks = new.flights.map(id => Pick { flight: id, tiles: state.tiles_accepted((crew.id(), id)) })
    plan(state, crew, new, Selection { picks, prefix: new.prefix else "" })
  })

  need = Need {
    memory_bytes: planned.draft.memory_bytes,
    disk_bytes: planned.draft.bytes_to_write(),
    parts: planned.draft.cells_left(),
  }

  (planned, room.hold(need))
}

// Allows for what's been deleted since the plan was made. It picks no new tile, so the mosaic can
// only shrink, and the room that's held for it will do.
fn revise(earlier: Plan, state: State, crew: access.Crew, new: NewMosaic) -> Plan {
  for flight in new.flights { _ = crew.flight(state, flight) }
  if count_deleted(state, crew, new.flights) == earlier.deleted { return earlier }
  plan(state, crew, new, earlier.draft.selection)
}

fn count_deleted(state: State, crew: access.Crew, flights: [Text]) -> Int {
  flights.sum(id => state.tiles_deleted((crew.id(), id)))
}

fn plan(state: State, crew: access.Crew, new: NewMosaic, selection: Selection) -> Plan {
  flights = new.flights.map(id => crew.flight(state, id))
  if flights.any(flight => flight.project != flights[0].project) {
    fail error.new(422, "the flights are on different projects", "mixed_projects")
  }

  project = state.project(flights[0].project).transform
  var tiles = 0, tile_bytes = 0, around: Outline? = none
  _ = crew.each_picked(state, selection, (_, tile) => {
    tiles += 1
    tile_bytes += tile.layout.byte_count()
    if tiles > max_tiles {
      fail error.new(422, "a mosaic has at most 10,000 tiles", "too_many_tiles")
    }

    Layout { transform, width, height, .. } = tile.layout
    outline = Outline(transform, width, height, project) catch _ { fail too_far() }
    around = outline.joined(around else outline)
  })

  corners = around else fail error.new(422, "no tile was picked", "no_tiles")
  area = match new.window {
    some(window) => rect_of(window)
    none => corners.rect() catch _ { fail too_far() }
  }

  if area.is_larger_than(geotiff.max_pixels) { fail too_large() }
  transform = grid.moved(project, area.column, area.row) else fail too_far()
  mosaic = Mosaic { name: new.name, project: flights[0].project, tiles, area, transform }
  draft = Draft { selection, area, memory_bytes: mosaic_work.memory_for(area, tiles, tile_bytes) }
  Plan { mosaic, draft, deleted: count_deleted(state, crew, new.flights) }
}

fn rect_of(window: SentWindow) -> Rect {
  [column, row, width, height] = window
  if max(width, height) > geotiff.max_pixels { fail too_large() }  // It might not fit in a Rect.
  Rect { column, row, width, height }
}

fn too_large() -> error.Error {
  error.new(422, "a mosaic has at most 536,870,912 pixels", "too_large")
}

fn too_far() -> error.Error {
  error.new(422, "the window is too far from the project's grid", "too_far")
}

// The newest is first.
fn list(caller: SignedIn<Text>, request: Request, paging: Paging) -> MosaicPage {
  database.read(request, state => {
    crew = access.crew_for(caller)
    rows = state.mosaics.all().under(crew.id()).reversed()
    page = rows.page(paging.from, paging.limit, ((_, id), stored) => {
      some(view(state, crew.id(), id, try crew.read(stored)))
    })

    MosaicPage { mosaics: page.items, next: page.next }
  })
}

fn show(caller: SignedIn<Text>, request: Request, id: Str) -> MosaicView {
  database.read(request, state => find(state, access.crew_for(caller), id))
}

pub fn find(state: State, crew: access.Crew, id: Str) -> MosaicView {
  view(state, crew.id(), id, crew.mosaic(state, id))
}

fn delete(caller: SignedIn<Text>, request: Request, id: Str) -> Response {
  database.write(request, caller, (state, tx) => {
    crew = access.writer_for(tx)
    _ = crew.mosaic(state, id)  // This fails unless the crew has such a mosaic.
    state.mosaics.remove((crew.id(), id))
    state.drafts.remove((crew.id(), id))
    _ = state.cells.remove_range(:under((crew.id(), id)))
    http.empty(204)
  })
}
