// Checks what an upload says about its tile, in its path and query. None of this reads the
// body, so a tile that's refused here costs no upload.
import error
import url
import server/http { Request, SignedIn }
import ./access { Drone }
import ./bilinear { Value }
import ./grid { Transform, Window }
import ./raster { max_pixels, Side }
import ./state { database, Layout, State, Tile, TileKey, TileName }

// A tile that's about to arrive. `window` is where it lies on its project's grid.
pub data Upload { drone: Drone, flight: Text, name: TileName, layout: Layout, window: Window }

pub fn Upload.key(self) -> TileKey { (@drone.crew_id(), @flight, @name) }

// Returns the tile, if any, that has this one's name. Fails if the flight has been deleted.
pub fn Upload.namesake(self, state: State) -> Tile? { @drone.tile(state, @flight, @name) }

pub fn read(
  caller: SignedIn<Text>,
  request: Request,
  flight: Str,
  sent_name: Str,
  query: http.Later<SentLayout>,
) -> Upload {
  refuse_unknown_parameters(request)
  sent = query.read()
  name = error.check_field(
    "name",
    TileName.of(sent_name),
    "must be 1 to 100 letters, digits, dots, dashes or underscores",
  )
  layout = sent.checked()

  drone = access.drone_for(database.members(), caller)
  state = database.state()
  project = state.project(drone.flight(state, flight).project)
  Upload { drone, flight, name, layout, window: place(layout, project.transform) }
}

// `transform` is six numbers with commas between them. An empty `nodata` isn't taken for none.
pub data SentLayout { width: Side, height: Side, transform: Text, nodata: Text? }
pub SentLayout is http.Query { null_is_none = false }

// The library ignores a name that it doesn't know, which here could be a misspelled `nodata`.
fn refuse_unknown_parameters(request: Request) {
  (_, query) = request.target().cut('?')
  for parameter in url.parse_query(query else "") {
    if parameter.name is not "width" | "height" | "transform" | "nodata" {
      refusal = error.bad_request("an upload takes only width, height, transform and nodata")
      fail error.with_field(refusal, parameter.name)
    }
  }
}

fn SentLayout.checked(self) -> Layout {
  error.check(@width * @height <= max_pixels, "a tile has at most 33,554,432 pixels", "too_large")
  transform = error.check_field(
    "transform",
    parse_transform(@transform),
    "must be six numbers that give pixels an area",
  )
  Layout { width: @width, height: @height, transform, nodata: @marker() }
}

// NaN is always nodata, so it needs no marker.
fn SentLayout.marker(self) -> F32? {
  text = try @nodata
  if text.equals_no_case_ascii("nan") { return none }
  error.check_field("nodata", parse_value(text), "must be a finite number, or nan")
}

fn parse_value(text: Str) -> Value? { Value.of(try text.to_f32()) }

fn parse_transform(text: Str) -> Transform? {
  parts = text.split(',').list()
  if parts.size != 6 { return none }

  var numbers = [0.0; 6]
  for i, part in parts { numbers[i] = try part.to_float() }
  Transform.of(numbers)
}

fn place(layout: Layout, project: Transform) -> Window {
  grid.window_around(layout.transform, layout.width, layout.height, project) catch misfit {
    fail match misfit {
      :too_far => error.new(422, "the tile is too far from the project's grid", "too_far")
      :too_large => error.new(422, "the result would have over 134,217,728 pixels", "too_large")
    }
  }
}
