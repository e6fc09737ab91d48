# Drone tile reprojection

An HTTP service that puts drones' raster tiles on a project's common grid. A crew gives each drone a
key, and the drone uploads its tiles as it lands. They're resampled bilinearly in the background, with
equal shares for crews, and the crew downloads each result beside its original.

## Running it

    stet build
    tmp/main

It listens on `HOST` and `PORT` (127.0.0.1:8080), and keeps its data in the folder `DATA` (data/).
Allow it about 300 MB of memory to work on the largest tiles, however many crews are busy. With curl and
Python, in another shell:

    URL=127.0.0.1:8080
    field() { python3 -c "import json, sys; print(json.load(sys.stdin)['$1'])"; }

    # A crew signs up, creates a project and registers a drone.
    CREW=$(curl -s $URL/join --json '{"name": "north", "password": "a long password"}' | field token)
    PROJECT=$(curl -s $URL/projects --oauth2-bearer $CREW \
      --json '{"name": "Quarry", "transform": [100, 1, 0, 200, 0, -1], "threshold": 0.5}' | field id)
    DRONE=$(curl -s $URL/drones --oauth2-bearer $CREW --json '{"name": "Hawk"}' | field key)

    # The drone starts a flight, and uploads four pixels that are half a pixel off the grid.
    FLIGHT=$(curl -s $URL/flights --oauth2-bearer $DRONE \
      --json "{\"name\": \"Dawn\", \"project\": \"$PROJECT\"}" | field id)
    python3 -c "import struct; open('t1.f32', 'wb').write(struct.pack('<4f', 10, 20, -9999, 40))"
    curl -s -T t1.f32 --oauth2-bearer $DRONE \
      "$URL/flights/$FLIGHT/tiles/t1?width=4&height=1&transform=100.5,1,0,200,0,-1&nodata=-9999"

    # A moment later, this prints 10 15 20 40 nan.
    sleep 1
    curl -s $URL/flights/$FLIGHT/tiles/t1/reprojected --oauth2-bearer $CREW | od -An -f -w20

## Tiles and grids

- A tile is `width` × `height` little-endian 32-bit floats, row by row from the top. A pixel is nodata
  if it's NaN, infinite or equal to the optional `nodata`. A result has the same format, and its nodata
  is always NaN.
- A `transform` is GDAL's six numbers. The point `column` pixels across and `row` down from the top left
  corner is at x = t0 + column·t1 + row·t2, y = t3 + column·t4 + row·t5. A pixel's value is at its
  centre. A tile and its project have to use the same map coordinates.
- A project's `threshold` is the valid weight that an output pixel needs: above 0, and at most 1.
- Source points are rounded to 1/65,536 of a pixel, and values to 32-bit floats.
- A result is the rectangle of the project's grid around the tile. The tile's JSON gives its `column`,
  `row`, `width`, `height` and `transform` under `reprojected`, so results stitch by whole pixels.

## How long a crew waits

Crews that have tiles waiting get about equal shares of the work, however many flights or drones they
have. A tile's work is its result's pixels, plus a sixteenth of its own, plus 65,536 for saving it. On our
test machine, a million of those take about 50 ms, and the largest tile 5 to 7 s. Two tiles are worked on
at a time, and never two of one crew's.

- **Your first tile** waits for the two that are under way, and for at most one more of each other crew's.
  If only one other crew is busy, it starts at once.
- **Each later tile** waits while each other crew does at most as much work as your last tile was, and one
  tile more. That holds even if you paused in between, until the others have caught up or run out of tiles.
- **So a whole flight** waits while each other crew does about as much work as the flight is, and two tiles
  more. Beside five busy crews, a flight that takes a second alone takes at most about six, plus the time of
  two tiles for each of them.

Crews that arrive while you wait may go ahead of you too, but only until their first tiles add up to about
a minute's work. After that, your next tile waits like a first one. After a restart, every crew's does.

## Routes

Send the crew's token or the drone's key as a bearer token.

| Route | Caller | What it does |
|-|-|-|
| `POST /join`, `POST /login` | anyone | Takes `name` and `password`, and returns the crew's `token` |
| `POST /logout` | crew | Ends the session |
| `POST /projects` | crew | Creates a project from `name`, `transform` and `threshold` |
| `GET /projects` | crew | Lists the projects that it created |
| `GET /projects/:id` | any crew | Shows a project. Give other crews its id, and they can fly for it too |
| `POST /drones` | crew | Takes `name`, and shows the drone's `key` once. Ten minutes after logging in, it needs `password` too |
| `GET /drones`, `DELETE /drones/:id` | crew | Lists its drones, or revokes one |
| `POST /flights` | drone | Starts a flight from `name` and `project` |
| `PUT /flights/:id/tiles/:name` | drone | Uploads a tile, as above: 201, or 200 if it's a repeat, or 409 if another has that name |
| `GET /flights`, `GET /flights/:id` | crew | Shows flights, with counts of `tiles` and `tiles_done` |
| `DELETE /flights/:id` | crew | Deletes a flight with its tiles and results |
| `GET /flights/:id/tiles`, `…/tiles/:name` | crew | Shows tiles, with a `status` of `waiting` or `done` |
| `GET …/tiles/:name/original` | crew | Downloads the tile as it was sent |
| `GET …/tiles/:name/reprojected` | crew | Downloads its result, or gets 409 while it's waiting |
| `GET /healthz` | anyone | Says that the server is up |

Projects, flights and tiles are listed in pages: pass `limit`, and the last page's `next` as `from`.
A tile's name is up to 100 letters, digits, dots, dashes or underscores.

A tile may have 2^25 pixels (128 MiB), its result 2^27, and a flight 10,000 tiles. A crew may have 1,000
projects, 1,000 drones, 100,000 flights, 100,000 tiles, and 100 GiB of tiles and results.

## What's proved, and what isn't

**Proved,** for every tile, threshold and source point:

- A source point outside the tile gives nodata.
- Inside it, the neighbours are the four pixels around the point, with their bilinear weights.
- The pixel is valid exactly when the weight of the neighbours that aren't nodata reaches the threshold.
- Its value is between the smallest and the largest of those neighbours. It's their weighted sum divided
  by their weight, in floats, unless rounding would take that out of their range. Nodata is in neither.

It's also proved that a stored flight or tile is opened only for the crew that's signed in, the crew of
the drone that's signed in, or the crew whose tile the worker is handling. That trusts the sign-in, and
leaves out the index that adds up tiles' sizes for the quota.

**Checked on every change to the data:** only a crew's drones add its flights and tiles, only the crew
removes them, nothing that's stored is altered, and a crew's projects, flights and tiles are within the
limits above.

**Only tested:** finding each target pixel's source point and the rectangle around a tile (against a plain
model), writing the result, that an accepted tile gets its result through crashes and disk faults, the
crews' shares and waits, and that each route keeps crews apart. test/largest.py runs the largest tile through
the built server, slow/longest_flight.py the longest flight, and slow/shares.py small flights beside large ones.
