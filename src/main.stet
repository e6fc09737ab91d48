// A service that reprojects drones' raster tiles onto a project's common grid. NOTES.md lists the
// rules that must always hold.

import cores
import settings
import system
import server/auth
import server/config
import server/http
import server/members
import server/private_rows
import server/saved_state
import ./access
import ./accounts
import ./assignments
import ./drones
import ./flights
import ./mosaic_files
import ./mosaics
import ./privacy
import ./projects
import ./room
import ./state { database, store_options }
import ./tiles
import ./under_way
import ./uploads
import ./worker

// Nothing but these functions can open a crew's rows, and each has a claim about whose it opens.
claim never uses private_rows.read_as except [
  access.crew_for,
  access.writer_for,
  access.drone_for,
  access.tile_for,
  access.crew_of,
]

// No route reaches `tile_for`, even through the worker's module. It also takes an assignment, and
// only the worker's start gets those without a job from the queue.
claim never uses access.tile_for except [worker.run]
claim never uses assignments.tiles_left_waiting except [worker.line_up_stored_tiles]

// The same goes for a mosaic.
claim never uses access.crew_of except [worker.run]
claim never uses assignments.mosaics_left_waiting except [worker.line_up_stored_mosaics]

fn add_routes(edit router: http.Router<Text>) {
  accounts.add_routes(edit router)
  projects.add_routes(edit router)
  drones.add_routes(edit router)
  flights.add_routes(edit router)
  uploads.add_routes(edit router)
  tiles.add_routes(edit router)
  mosaics.add_routes(edit router)
  mosaic_files.add_routes(edit router)
  worker.start(edit router)
  router.health("/healthz", () => true)
}

fn sign_in(request: http.SignInRequest) -> auth.SignIn<Text> {
  members.identify_caller(request, database.members())
}

// HOSTS lists the names that the server answers to, and DATA is the folder for its data.
fn main() {
  system.private_file_modes()  // so that this machine's other users can't read what it saves
  host = settings.host("HOST") else "127.0.0.1"
  port = settings.port("PORT") else 8080
  http_config = http.Config { max_body: 65_536, logged_params: ["id"] }

  // Check the settings first, since opening the data may upgrade it, and that can't be undone.
  http_config.validate(host)
  door = accounts.Door.from_settings()
  with saved_state.Store = database.open(store_options),
      settings.Given = settings.give(door),
      room.Pending = under_way.UnderWay() {
    room.count_what_is_owed()
    cores.each(config.core_count(port), _ => {
      http.serve(
        host,
        port,
        http_config,
        sign_in,
        http.coded_errors,
        add_routes,
        store: database.upkeep(),
      )
    })
  }
}
