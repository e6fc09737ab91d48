// The routes for flights. A flight is the tiles that one drone brings back for one project.
import error
import json { Json }
import server/http { Created, Reply, Request, Response, SignedIn }
import server/private_rows { Private }
import server/verbs { Verbs }
import ./access
import ./paging { Paging }
import ./room
import ./state { database, Flight, Name, State }

pub fn add_routes(edit router: http.Router<Text>) {
  router.with(access.for_drones, group => group.write("POST /flights", start))
  router.read("GET /flights", list)
  router.read("GET /flights/:id", show)

  // Without a time limit of its own, a change gets a second, and the largest flight takes half
  // that.
  router.with(http.Options { time_limit: 2m }, group => group.write("DELETE /flights/:id", delete))
}

data NewFlight is Json { name: Name, project: Text }

pub data FlightView is Json {
  id: Text,
  name: Text,
  project: Text,
  drone: Text,
  started_at: Moment,
  tiles: Int,
  tiles_done: Int,
}

data FlightPage is Json { flights: List<FlightView>, next: Text? }

fn view(state: State, crew: Str, id: Str, flight: Flight) -> FlightView {
  Flight { name, project, drone, started_at } = flight
  tiles = state.tiles.count_under((crew, id))
  tiles_done = state.results.count_under((crew, id))
  FlightView { id, name, project, drone, started_at, tiles, tiles_done }
}

fn start(caller: SignedIn<Text>, request: Request, new: NewFlight) -> Response {
  refusal = room.refusal()
  database.write(request, caller, (state, tx) => {
    drone = access.drone_for(tx.members, caller)
    drone.confirm(tx)
    if not state.projects.has(new.project) { fail error.not_found("there is no such project") }
    if refusal is some(full) { fail full }

    id = tx.new_id()
    flight = Flight { name: new.name, project: new.project, drone: drone.id, started_at: tx.now }
    state.flights.insert((drone.crew_id(), id), Private(drone.crew_id(), flight))
    Created(view(state, drone.crew_id(), id, flight)).respond()
  })
}

// The newest is first.
fn list(caller: SignedIn<Text>, request: Request, paging: Paging) -> FlightPage {
  database.read(request, state => {
    crew = access.crew_for(caller)
    rows = state.flights.all().under(crew.id()).reversed()
    page = rows.page(paging.from, paging.limit, ((_, id), stored) => {
      some(view(state, crew.id(), id, try crew.read(stored)))
    })

    FlightPage { flights: page.items, next: page.next }
  })
}

fn show(caller: SignedIn<Text>, request: Request, id: Str) -> FlightView {
  database.read(request, state => find(state, access.crew_for(caller), id))
}

pub fn find(state: State, crew: access.Crew, id: Str) -> FlightView {
  view(state, crew.id(), id, crew.flight(state, id))
}

fn delete(caller: SignedIn<Text>, request: Request, id: Str) -> Response {
  database.write(request, caller, (state, tx) => {
    crew = access.writer_for(tx)
    _ = crew.flight(state, id)  // This fails unless the crew has such a flight.
    if state.is_in_use((crew.id(), id)) {
      fail error.conflict("a mosaic that's waiting names this flight", "in_use")
    }

    state.flights.remove((crew.id(), id))
    state.deletions.remove((crew.id(), id))
    _ = state.tiles.remove_range(:under((crew.id(), id)))
    _ = state.results.remove_range(:under((crew.id(), id)))
    _ = state.owed.remove_range(:under((crew.id(), id)))
    http.empty(204)
  })
}
