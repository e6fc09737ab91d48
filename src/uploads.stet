// The route by which a drone uploads a tile. Its pixels are the body, and its grid is in the query.
import codec
import error
import io
import sha256
import server/attachments
import server/http { Request, SignedIn }
import server/private_rows { Private }
import server/rules
import server/saved_state { Tx }
import server/verbs { Verbs }
import ./access
import ./pixel_files
import ./raster { bytes_per_pixel, max_pixels }
import ./room
import ./state { database, result_bytes, State, Tile }
import ./tiles { TileView }
import ./under_way { Need }
import ./upload_request { SentLayout, Upload }
import ./worker

pub fn add_routes(edit router: http.Router<Text>) {
  // Checking a repeat's stored file can take more than the usual 250 ms, and lets others run.
  large_bodies = http.Options {
    max_body: max_pixels * bytes_per_pixel,
    stream_body: true,
    cpu: 10s,
  }

  router.with(access.for_drones, drones => {
    drones.with(large_bodies, group => group.write_stream("PUT /flights/:id/tiles/:name", receive))
  })
}

// What the store says of an upload, once it has all arrived.
type Outcome = added(TileView) | repeat(TileView, earlier: Tile)

fn receive(
  caller: SignedIn<Text>,
  edit out: http.Stream,
  request: Request,
  id: Str,
  name: Str,
  query: http.Later<SentLayout>,
) {
  claim before attachments.create { room.hold returned _ }
  claim before http.Stream.send { answer returned _ }

  upload = upload_request.read(caller, request, id, name, query)
  out.reduce_body_limit(upload.layout.byte_count())
  space = ask_for_space(upload)
  outcome = match space {
    :held(_) => store_body(caller, edit out, request, upload)
    :refused(full) => accept_only_repeat(caller, edit out, request, upload) else fail full
    :unknown(why) => accept_only_repeat(caller, edit out, request, upload) else fail why
  }

  out.send(answer(upload, outcome))
}

// It's `unknown` if the data folder can't be read.
type Space = held(room.Hold) | refused(error.Error) | unknown(io.Error)

fn ask_for_space(upload: Upload) -> Space {
  tile_bytes = upload.layout.byte_count()
  need = Need { memory_bytes: tile_bytes, disk_bytes: tile_bytes + result_bytes(upload.window) }
  hold = room.hold(need) catch failure {
    return match failure {
      error.Error(full) => :refused(full)
      io.Error(why) => :unknown(why)
    }
  }

  :held(hold)
}

fn store_body(
  caller: SignedIn<Text>,
  edit out: http.Stream,
  request: Request,
  upload: Upload,
) -> Outcome {
  refuse_partial_or_encoded(request)

  // `attachments.receive` would answer before a repeat's file could be checked. It would also go by
  // an idempotency key, whose stored reply outlives the tile.
  attachments.create(
    rules.caller(caller),
    upload.drone.crew_id(),
    database.upload_folder(),
    upload.layout.byte_count(),
    () => out.next_chunk(request),
    database,
    (state, tx, file) => {
      check_size(upload, file.blob.size)
      upload.drone.confirm(tx)
      save(edit state, edit tx, upload, Tile {
        layout: upload.layout,
        window: upload.window,
        original: file,
        uploaded_at: tx.now,
        position: state.tiles_accepted((upload.drone.crew_id(), upload.flight)),
      })
    },
  )
}

// A repeat needs no room, so a full server hashes the body and doesn't write it. Returns none for a
// new tile, as when the one of its name is deleted meanwhile.
//
// A partial or encoded body needn't be refused here. Nothing is stored, and it passes only if its
// bytes are just the stored tile's.
fn accept_only_repeat(
  caller: SignedIn<Text>,
  edit out: http.Stream,
  request: Request,
  upload: Upload,
) -> Outcome? {
  if upload.namesake(database.state()) is none { return none }

  var hash = sha256.Sha256()
  out.each_chunk(request, chunk => hash.add(chunk))
  check_size(upload, hash.size())

  // This change edits nothing. It checks the drone's key again, as it would for any other upload.
  digest = codec.hex(hash.digest())
  database.change(caller, (state, tx) => {
    upload.drone.confirm(tx)
    find_repeat(state, upload, digest)
  })
}

// Such a body mustn't be stored as the tile's pixels, even if it's the right size.
fn refuse_partial_or_encoded(request: Request) {
  if request.header("content-range") is not none or request.header("upload-complete") == "?0" {
    fail error.bad_request("partial uploads aren't supported")
  }

  encoding = request.header("content-encoding") else ""
  if encoding.lower_ascii() is not "" | "identity"
      or request.media_type() == "multipart/form-data" {
    fail error.new(415, "send the unencoded file as the whole body", "bad_type")
  }
}

fn check_size(upload: Upload, size: Int) {
  error.check(size == upload.layout.byte_count(), "the body is too short", "wrong_size")
}

fn save(edit state: State, edit tx: Tx, upload: Upload, tile: Tile) -> Outcome {
  // A tile whose name is new is stored, with its job. Nothing else is.
  claim if succeeds and (old state).tiles.row(upload.key()) is none {
    identical(state.tiles.row(upload.key()), some(Private(upload.drone.crew_id(), tile)))
      and worker.add_tile_job(_, upload.key()) returned _
  }

  claim if succeeds {
    (result is :added(_)) == ((old state).tiles.row(upload.key()) is none)
  }

  claim state.tiles.differs_only_at(old state.tiles, upload.key())

  if find_repeat(state, upload, tile.original.sha256) is some(repeat) { return repeat }

  key = upload.key()
  row = Private(upload.drone.crew_id(), tile)
  state.tiles.insert(key, row)
  state.owed.insert(key, row)
  worker.add_tile_job(edit tx, key)
  :added(tiles.view(state, key, tile))
}

// A drone that got no answer sends the same tile again, which changes nothing. Returns none if the
// name is free, and fails if a different tile has it.
fn find_repeat(state: State, upload: Upload, body_hash: Str) -> Outcome? {
  earlier = try upload.namesake(state)
  if earlier.layout != upload.layout or earlier.original.sha256 != body_hash {
    fail error.conflict("the flight has a different tile of that name", "name_in_use")
  }

  Outcome.repeat(tiles.view(state, upload.key(), earlier), earlier)
}

// The drone may drop its own copy after either answer, so a repeat's row isn't enough to go by.
fn answer(upload: Upload, outcome: Outcome) -> http.Response {
  claim if succeeds and outcome is :repeat(_, earlier) {
    pixel_files.is_whole(earlier.original) returned true
  }

  match outcome {
    :added(view) => http.json_of(201, view)
    :repeat(view, earlier) => {
      if pixel_files.is_whole(earlier.original) { return http.json_of(200, view) }
      if upload.namesake(database.state()) != earlier {
        fail error.unavailable("the tile was deleted as its file was being checked")
      }

      fail error.conflict(
        "the stored file is damaged, so delete the tile and send it again",
        "damaged",
      )
    }
  }
}
