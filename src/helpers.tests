// Steps that the scenes share. A scene runs the real server on a simulated network, disk and clock.
import json
import tasks
import server/scenarios { Reply, TestClient, anonymous, as_user, becomes_true, main_host }
import ./geotiff
import ./main
import ./pixels

pub fn with_server(scene: fn()) { scenarios.run(main.main, scene) }

pub fn set_free_bytes(count: Int) {
  main_host().edit_disk(disk => { disk.free_bytes = count })
}

// With this much free, the server is full, but can still save a deletion or a revocation.
pub const full_disk = 10 << 20
pub const roomy_disk = 1 << 30

pub fn sign_up(name: Str) -> TestClient { enter("/join", name) }

pub fn log_in(name: Str) -> TestClient { enter("/login", name) }

fn enter(path: Str, name: Str) -> TestClient {
  as_user(name).with_login(anonymous().post(path, "name={name}&password={name}+password", :form))
}

// By default, the grid is north up, with pixels of 1 m and its corner at (100, 200).
pub fn post_project(
  crew: TestClient,
  transform: Str = "100,1,0,200,0,-1",
  threshold: Str = "0.5",
) -> Reply {
  name = "{crew.name} quarry"
  crew.post(
    "/projects",
    "\{\"name\":\"{name}\",\"transform\":[{transform}],\"threshold\":{threshold}}",
  )
}

pub data TestDrone { id: Text, client: TestClient }

pub fn new_drone(crew: TestClient) -> TestDrone {
  name = "{crew.name} drone"
  reply = crew.post("/drones", json.object().put("name", name).finish())
  client = as_user(name).with_header("authorization", "Bearer {reply.text_at("key")}")
  TestDrone { id: reply.text_at("id"), client }
}

pub fn post_flight(drone: TestClient, project: Str) -> Reply {
  body = json.object().put("name", "{drone.name} flight").put("project", project)
  drone.post("/flights", body.finish())
}

// A new crew whose drone has started a flight for the default project. `path` is the flight's.
pub data Survey { crew: TestClient, drone: TestClient, drone_id: Text, project: Text, path: Text }

pub fn start_survey(name: Str) -> Survey {
  crew = sign_up(name)
  (drone, project) = (new_drone(crew), post_project(crew).text_at("id"))
  path = "/flights/{post_flight(drone.client, project).text_at("id")}"
  Survey { crew, drone: drone.client, drone_id: drone.id, project, path }
}

// Four pixels in a row, half a pixel east of the default project's corner.
pub const strip_layout = "width=4&height=1&transform=100.5,1,0,200,0,-1&nodata=-9999"
pub const strip: List<F32> = [10.0, 20.0, -9999.0, 40.0]
pub const ramp: List<F32> = [10.0, 20.0, 30.0, 40.0]

pub fn Survey.upload(self, name: Str, layout: Str = strip_layout, values: [F32] = strip) -> Reply {
  @upload_bytes(name, layout, pixels.encode(values))
}

fn Survey.upload_bytes(self, name: Str, layout: Str, bytes: [u8]) -> Reply {
  @drone.call_with_bytes("PUT", "{@path}/tiles/{name}?{layout}", bytes)
}

pub const reprojected_strip: List<F32?> = [10.0, 15.0, 20.0, 40.0, none]

// Uploads this many strips, all at once.
pub fn Survey.upload_backlog(self, count: Int) {
  tasks.each_index(count, i => { expect @upload("t{i}").status() == 201 })
}

// Uploads one pixel, whose result is `side` pixels square.
pub fn Survey.upload_square(self, name: Str, side: Int) -> Reply {
  @upload(name, "width=1&height=1&transform=100,{side},0,200,0,-{side}", [7.5])
}

// Uploads this many squares, all at once.
pub fn Survey.upload_squares(self, count: Int, side: Int) {
  tasks.each_index(count, i => { expect @upload_square("t{i}", side).status() == 201 })
}

// Four pixels whose bytes a scene can search the disk for.
pub const traceable = "sixteen bytes :)"

// The tile lines up with the default project's grid, so its result has the same bytes.
pub fn Survey.upload_traceable(self, name: Str) -> Reply {
  @upload_bytes(name, "width=4&height=1&transform=100,1,0,200,0,-1", traceable)
}

// Returns the same flight, with a drone that takes this long to send each body.
pub fn Survey.slowed(self, duration: Duration) -> Survey {
  Survey { ..self, drone: @drone.with_slow_body(duration) }
}

// Waits for a tile to be reprojected, and returns its pixels.
pub fn Survey.result_of(self, name: Str) -> List<F32?> {
  path = "{@path}/tiles/{name}/reprojected"
  expect becomes_true(15m, () => @crew.get(path).status() == 200)
  pixels.decode(@crew.get(path).bytes())
}

pub fn Survey.tiles_done(self) -> Int { @crew.get(@path).int_at("tiles_done") }

pub fn Survey.delete_tile(self, name: Str) -> Reply { @crew.delete("{@path}/tiles/{name}") }

pub fn Survey.id(self) -> Text { @path.trim_prefix("/flights/") }

// Starts another flight of the same drone's, for `project`.
pub fn Survey.next_flight(self) -> Survey {
  Survey { ..self, path: "/flights/{post_flight(@drone, @project).text_at("id")}" }
}

// Uploads a tile of one row, whose pixels are the default project's size. Returns whether it's new.
pub fn Survey.upload_row(
  self,
  name: Str,
  x: F64,
  values: [F32],
  y: F64 = 200.0,
  more: Str = "",
) -> Bool {
  layout = "width={values.size}&height=1&transform={x},1,0,{y},0,-1{more}"
  @upload(name, layout, values).status() == 201
}

// `more` is any other fields, each with a comma before it.
pub fn post_mosaic(crew: TestClient, flights: List<Text>, more: Str = "") -> Reply {
  crew.post("/mosaics", "\{\"name\":\"{crew.name} map\",\"flights\":{json.encode(flights)}{more}}")
}

pub fn Survey.post_mosaic(self, more: Str = "") -> Reply { post_mosaic(@crew, [@id()], more) }

// Waits until the mosaic that a reply shows is done, and returns its path.
pub fn Survey.wait_for(self, mosaic: Reply) -> Text {
  path = "/mosaics/{mosaic.text_at("id")}"
  expect becomes_true(15m, () => @crew.get(path).text_at("status") == "done")
  path
}

pub fn Survey.geotiff_of(self, mosaic: Reply) -> List<u8> {
  reply = @crew.get("{@wait_for(mosaic)}/geotiff")
  expect reply.status() == 200
  reply.bytes()
}

pub fn Survey.pixels_of(self, mosaic: Reply) -> List<F32?> {
  geotiff.read_pixels(@geotiff_of(mosaic))
}

// Starts a flight for a new project.
pub fn Survey.on_grid(self, threshold: Str, transform: Str = "100,1,0,200,0,-1") -> Survey {
  Survey { ..self, project: post_project(@crew, transform, threshold).text_at("id") }.next_flight()
}
