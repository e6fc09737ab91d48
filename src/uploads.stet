// The route by which a drone uploads a tile. Its pixels are the body, and its grid is in the query.
import codec
import error
import sha256
import url
import server/attachments
import server/http { Request, SignedIn }
import server/private_rows { Private }
import server/rules
import server/saved_state { Tx }
import server/verbs { Verbs }
import ./access
import ./bilinear { Value }
import ./grid { Transform }
import ./pixel_files
import ./raster { bytes_per_pixel, max_pixels, Side }
import ./room
import ./state { database, Layout, result_bytes, State, Tile, TileJob, TileKey, TileName }
import ./tiles { TileView }
import ./under_way { Need }
import ./worker

pub fn add_routes(edit router: http.Router<Text>) {
  // Checking a repeat's stored file can take more than the usual 250 ms, and lets others run.
  large_bodies = http.Options {
    max_body: max_pixels * bytes_per_pixel,
    stream_body: true,
    cpu: 10s,
  }

  router.with(access.for_drones, drones => {
    drones.with(large_bodies, group => group.write_stream("PUT /flights/:id/tiles/:name", upload))
  })
}

// `transform` is six numbers with commas between them. An empty `nodata` isn't taken for none.
data SentLayout { width: Side, height: Side, transform: Text, nodata: Text? }
SentLayout is http.Query { null_is_none = false }

// The library ignores a name that it doesn't know, which here could be a misspelled `nodata`.
fn refuse_unknown_parameters(request: Request) {
  (_, query) = request.target().cut('?')
  for parameter in url.parse_query(query else "") {
    if parameter.name is not "width" | "height" | "transform" | "nodata" {
      refusal = error.bad_request("an upload takes only width, height, transform and nodata")
      fail error.with_field(refusal, parameter.name)
    }
  }
}

// Such a body isn't the tile's pixels, even if it's the right size.
fn refuse_partial_or_encoded(request: Request) {
  if request.header("content-range") is not none or request.header("upload-complete") == "?0" {
    fail error.bad_request("partial uploads aren't supported")
  }

  encoding = request.header("content-encoding") else ""
  if encoding.lower_ascii() is not "" | "identity"
      or request.media_type() == "multipart/form-data" {
    fail error.new(415, "send the unencoded file as the whole body", "bad_type")
  }
}

fn SentLayout.checked(self) -> Layout {
  error.check(@width * @height <= max_pixels, "a tile has at most 33,554,432 pixels", "too_large")
  transform = error.check_field(
    "transform",
    parse_transform(@transform),
    "must be six numbers that give pixels an area",
  )
  Layout { width: @width, height: @height, transform, nodata: @marker() }
}

// NaN is always nodata, so it needs no marker.
fn SentLayout.marker(self) -> F32? {
  text = try @nodata
  if text.equals_no_case_ascii("nan") { return none }
  error.check_field("nodata", parse_value(text), "must be a finite number, or nan")
}

fn parse_value(text: Str) -> Value? { Value.of(try text.to_f32()) }

fn parse_transform(text: Str) -> Transform? {
  parts = text.split(',').list()
  if parts.size != 6 { return none }

  var numbers = [0.0; 6]
  for i, part in parts { numbers[i] = try part.to_float() }
  Transform.of(numbers)
}

fn upload(
  caller: SignedIn<Text>,
  edit out: http.Stream,
  request: Request,
  id: Str,
  name: Str,
  query: http.Later<SentLayout>,
) {
  claim before attachments.create { room.hold returned _ }
  claim before http.Stream.send { answer returned _ }

  refuse_unknown_parameters(request)
  sent = query.read()
  tile_name = error.check_field(
    "name",
    TileName.of(name),
    "must be 1 to 100 letters, digits, dots, dashes or underscores",
  )
  layout = sent.checked()

  // This is before the body is read, so a tile that can't be placed or doesn't fit costs no upload.
  sender = access.drone_for(database.members(), caller)
  planned = place(database.state(), sender, id, layout)
  need = Need {
    memory_bytes: layout.byte_count(),
    disk_bytes: layout.byte_count() + result_bytes(planned),
  }

  out.reduce_body_limit(layout.byte_count())
  _hold = room.hold(need) catch full {
    if sender.tile(database.state(), id, name) is none { fail full }
    repeat = find_repeat(caller, edit out, request, id, name, layout) else fail full
    return out.send(answer(sender, id, repeat))
  }

  // `attachments.receive` would answer before a repeat's file could be checked. It would also go by
  // an idempotency key, whose stored reply outlives the tile.
  refuse_partial_or_encoded(request)
  outcome = attachments.create(
    rules.caller(caller),
    sender.crew_id(),
    database.upload_folder(),
    layout.byte_count(),
    () => out.next_chunk(request),
    database,
    (state, tx, file) => {
      check_size(layout, file.blob.size)
      drone = access.uploader_for(tx, caller)
      window = place(state, drone, id, layout)
      position = state.tiles_accepted((drone.crew_id(), id))
      tile = Tile { layout, window, original: file, uploaded_at: tx.now, position }
      save(edit state, edit tx, drone, id, tile_name, tile)
    },
  )

  out.send(answer(sender, id, outcome))
}

// What the store says of an upload, once it has all arrived.
type Outcome = added(TileView) | repeat(TileView, earlier: Tile)

// The drone may drop its own copy after either answer, so a repeat's row isn't enough to go by.
fn answer(drone: access.Drone, flight_id: Str, outcome: Outcome) -> http.Response {
  claim if succeeds and outcome is :repeat(_, earlier) {
    pixel_files.is_whole(earlier.original) returned true
  }

  match outcome {
    :added(view) => http.json_of(201, view)
    :repeat(view, earlier) => {
      if pixel_files.is_whole(earlier.original) { return http.json_of(200, view) }
      if drone.tile(database.state(), flight_id, view.name) != earlier {
        fail error.unavailable("the tile was deleted as its file was being checked")
      }

      fail error.conflict(
        "the stored file is damaged, so delete the tile and send it again",
        "damaged",
      )
    }
  }
}

// For a name that's in use. This doesn't write the body to disk, since there's no room for it.
// Returns none if the tile of that name is deleted meanwhile.
fn find_repeat(
  caller: SignedIn<Text>,
  edit out: http.Stream,
  request: Request,
  id: Str,
  name: Str,
  layout: Layout,
) -> Outcome? {
  var hash = sha256.Sha256()
  out.each_chunk(request, chunk => hash.add(chunk))
  check_size(layout, hash.size())

  // This change edits nothing. It checks the drone's key again, as it would for any other upload.
  digest = codec.hex(hash.digest())
  database.change(caller, (state, tx) => {
    drone = access.drone_for(tx.members, caller)
    earlier = try drone.tile(state, id, name)
    some(repeat_of(state, (drone.crew_id(), id, name), earlier, layout, digest))
  })
}

fn check_size(layout: Layout, size: Int) {
  error.check(size == layout.byte_count(), "the body is too short", "wrong_size")
}

// Returns where a tile of this flight lies on its project's grid.
fn place(state: State, drone: access.Drone, flight_id: Str, layout: Layout) -> grid.Window {
  project = state.project(drone.flight(state, flight_id).project)
  grid.window_around(
    layout.transform, layout.width, layout.height, project.transform,
  ) catch misfit {
    fail match misfit {
      :too_far => error.new(422, "the tile is too far from the project's grid", "too_far")
      :too_large => error.new(422, "the result would have over 134,217,728 pixels", "too_large")
    }
  }
}

fn save(
  edit state: State,
  edit tx: Tx,
  drone: access.Drone,
  flight_id: Str,
  name: TileName,
  tile: Tile,
) -> Outcome {
  spec key = TileJob { crew: drone.crew_id(), flight: flight_id, name }.key()

  // A tile whose name is new is stored, with its job. Nothing else is.
  claim if succeeds and (old state).tiles.row(key) is none {
    identical(state.tiles.row(key), some(Private(key.0, tile)))
      and any worker.add_job(_, job) returned _ { job.key() == key }
  }

  claim if succeeds {
    (result is :added(_)) == ((old state).tiles.row(key) is none)
  }

  claim state.tiles.differs_only_at(old state.tiles, key)

  job = TileJob { crew: drone.crew_id(), flight: flight_id, name }
  if drone.tile(state, flight_id, name) is some(earlier) {
    return repeat_of(state, job.key(), earlier, tile.layout, tile.original.sha256)
  }

  state.tiles.insert(job.key(), Private(job.crew, tile))
  state.owed.insert(job.key(), Private(job.crew, tile))
  worker.add_job(edit tx, job)
  :added(tiles.view(state, job.key(), tile))
}

// A drone that got no answer sends the same tile again, which changes nothing.
fn repeat_of(state: State, key: TileKey, earlier: Tile, layout: Layout, hash: Str) -> Outcome {
  if earlier.layout != layout or earlier.original.sha256 != hash {
    fail error.conflict("the flight has a different tile of that name", "name_in_use")
  }

  :repeat(tiles.view(state, key, earlier), earlier)
}
