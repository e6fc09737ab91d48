# Drone tile reprojection

This HTTP service turns a survey crew's drone pictures into one map. Each drone uploads its raster tiles as it
lands, in its own georeferenced grid. The service resamples them bilinearly onto the project's common grid,
and leaves out the pixels that are marked as nodata. The crew can download each result beside its original, or
have its flights stitched into one map, called a mosaic, which it downloads as a GeoTIFF. Several crews can use
one server, where they get equal shares of the work and can't see each other's tiles.

## From tiles to a map

Build the server and start it. It listens on 127.0.0.1:8080, and keeps its data in the folder data/.

    stet build
    tmp/main

Then run this in another shell. It needs Python 3, and curl 7.82 or later.

```sh
URL=http://127.0.0.1:8080
field() { python3 -c "import json, sys; print(json.load(sys.stdin)['$1'])"; }
wait_for() { while [ "$(curl -s $URL$1 --oauth2-bearer $CREW | field status)" = waiting ]; do sleep 1; done; }

# A crew signs up, creates a project whose pixels are a metre across, and registers a drone.
CREW=$(curl -s $URL/join --json '{"name": "north", "password": "a long password"}' | field token)
PROJECT=$(curl -s $URL/projects --oauth2-bearer $CREW \
  --json '{"name": "Quarry", "transform": [100, 1, 0, 200, 0, -1], "threshold": 0.5}' | field id)
DRONE=$(curl -s $URL/drones --oauth2-bearer $CREW --json '{"name": "Hawk"}' | field key)

# The drone starts a flight, and uploads four pixels that are half a pixel off the grid. One is nodata.
FLIGHT=$(curl -s $URL/flights --oauth2-bearer $DRONE \
  --json "{\"name\": \"Dawn\", \"project\": \"$PROJECT\"}" | field id)
python3 -c "import struct; open('t1.f32', 'wb').write(struct.pack('<4f', 10, 20, -9999, 40))"
curl -s -T t1.f32 -o /dev/null --oauth2-bearer $DRONE \
  "$URL/flights/$FLIGHT/tiles/t1?width=4&height=1&transform=100.5,1,0,200,0,-1&nodata=-9999"

# The crew looks at the tile on the project's grid.
wait_for /flights/$FLIGHT/tiles/t1
curl -s $URL/flights/$FLIGHT/tiles/t1/reprojected --oauth2-bearer $CREW | od -An -f

# The crew has the flight made into a map, and downloads it.
MOSAIC=$(curl -s $URL/mosaics --oauth2-bearer $CREW \
  --json "{\"name\": \"Quarry\", \"flights\": [\"$FLIGHT\"]}" | field id)
wait_for /mosaics/$MOSAIC
curl -s $URL/mosaics/$MOSAIC/geotiff --oauth2-bearer $CREW -o quarry.tif
```

It prints the pixels `10 15 20 40 nan`, and saves the map as quarry.tif. To run it again on the same server, change
`/join` to `/login`. Before strangers can reach your server, read [Running a server](#running-a-server).

## What's proved, and what's only tested

Stet's prover shows that the main rules hold for every input. The tests try the rest on many inputs.

- **A result's pixels are proved.** Nodata never contributes, a pixel is valid only if its valid neighbours' weight
  reaches the threshold, and its value lies between theirs. The formula that finds its source point is only tested.
- **A mosaic's pixel is proved** to lie between its tiles' valid samples. That it's their mean, and that touching
  tiles leave no seam, is only tested.
- **It's proved that a stored tile's record is never altered,** and that no other crew can read or delete it. That
  its files outlast crashes and disk faults is only tested.
- **It's only tested** that every accepted tile and mosaic is finished, that crews get equal shares, and that the
  server keeps enough room for what it has accepted.

[The proofs in detail](#the-proofs-in-detail) says exactly how far each proof goes.

## Routes

Send the crew's token or the drone's key as a bearer token. A request that adds data gets 507 if
[the server is full](#when-the-server-is-full).

| Route | Caller | What it does |
|-|-|-|
| `POST /join`, `POST /login` | anyone | Takes `name` and `password`, and returns the crew's `token`. With `JOIN_CODE` set, joining also needs that as `code`, or gets 403 |
| `POST /logout` | crew | Ends the session |
| `POST /projects` | crew | Creates a project from `name`, `transform` and `threshold`. It can't be changed or deleted |
| `GET /projects` | crew | Lists the projects that it created |
| `GET /projects/:id` | any crew | Shows a project. Give other crews its id, and they can fly for it too |
| `POST /drones` | crew | Takes `name`, and shows the drone's `key` once. Ten minutes after logging in, it needs `password` too |
| `GET /drones`, `DELETE /drones/:id` | crew | Lists its drones, or revokes one |
| `POST /flights` | drone | Starts a flight from `name` and `project` |
| `PUT /flights/:id/tiles/:name` | drone | Uploads [a tile](#tiles-and-grids): 201, or 200 if it's a repeat, 409 if another has that name (`name_in_use`) or the stored one is `damaged`, or 507 if there's no room |
| `GET /flights`, `GET /flights/:id` | crew | Shows flights, with counts of `tiles` and `tiles_done` |
| `DELETE /flights/:id` | crew | Deletes a flight with its tiles and results, or gets 409 while a waiting mosaic names it |
| `GET /flights/:id/tiles`, `…/tiles/:name` | crew | Shows tiles, with a `status` of `waiting` or `done` |
| `GET …/tiles/:name/original` | crew | Downloads the tile as it was sent |
| `GET …/tiles/:name/reprojected` | crew | Downloads its result, or gets 409 while it's waiting |
| `DELETE /flights/:id/tiles/:name` | crew | Deletes a tile with its result, or gets 409 while a waiting mosaic has picked it |
| `POST /mosaics` | crew | Asks for [a mosaic](#mosaics): 201, or 507 if there's no room |
| `GET /mosaics`, `GET /mosaics/:id` | crew | Shows mosaics, with the newest first |
| `DELETE /mosaics/:id` | crew | Deletes a mosaic, done or not |
| `GET /mosaics/:id/geotiff` | crew | Downloads it, or gets 409 while it's waiting |
| `GET /healthz` | anyone | Says that the server is up |

Projects, flights, tiles and mosaics are listed in pages: pass `limit`, and the last page's `next` as `from`.
A tile's name is up to 100 letters, digits, dots, dashes or underscores.

A tile's name makes its upload safe to repeat, so an upload ignores any `Idempotency-Key`. `POST /projects`,
`/drones`, `/flights` and `/mosaics`, and every `DELETE`, obey it. For a day, a repeat under the same key changes
nothing and gets the first reply, even if what it shows has been deleted. A drone's `key` isn't shown twice, so that
repeat gets 409. Any key but an upload's takes about 1 KB of room for that day, and deleting doesn't give it back.

A tile may have 2^25 pixels (128 MiB), its result 2^27, and a flight 10,000 tiles. A crew may have 1,000
projects, 1,000 drones, 100,000 flights, 100,000 tiles, 1,000 mosaics, and 100 GiB of tiles, results and
mosaics.

## Tiles and grids

- A tile is `width` × `height` little-endian 32-bit floats, row by row from the top. A pixel is nodata
  if it's NaN, infinite or equal to the optional `nodata`. A result has the same format, and its nodata
  is always NaN.
- If `nodata` is 3.4e38 or more, it stands for every pixel of 3.4e38 or more, and likewise for -3.4e38 or
  less, all as 32-bit floats. So -3.40282e38 marks the lowest float. `nodata=nan`, in any letter case, is the
  same as leaving it out.
- An upload with an empty `nodata`, or with any parameter but `width`, `height`, `transform` and `nodata`,
  gets 400, whose `field` names it.
- A `transform` is GDAL's six numbers. The point `column` pixels across and `row` down from the top left
  corner is at x = t0 + column·t1 + row·t2, y = t3 + column·t4 + row·t5. A pixel's value is at its
  centre. A tile and its project have to use the same map coordinates.
- A project's `threshold` is the valid weight that an output pixel needs: above 0, and at most 1.
- Source points are rounded to 1/65,536 of a pixel, and values to 32-bit floats. So a pixel whose weight is
  that close to the threshold may fall on either side of it.
- A result is the rectangle of the project's grid around the tile. The tile's JSON gives its `column`,
  `row`, `width`, `height` and `transform` under `reprojected`, so results stitch by whole pixels.
- It runs between the tile's outermost corners, and leaves out an edge column or row that they reach into by a
  quarter of a pixel or less. Where that leaves no column or no row, it's the one that holds the tile's middle.

If a tile's file is lost or damaged on the server, its download gets 503, and if it has no result yet, it
stays `waiting` and only the log says why. Sending it again under its name changes nothing, and gets 409
with the error `damaged`. Delete it first, or have the data restored from a backup. To tell, the server reads the
whole stored file at every repeat, and answers 503 if it can't just then.

A tile can't be replaced in one step, but a crew can delete a bad one, done or not. Its room comes back, new
mosaics leave it out, and the flight's drone may send a new tile under its name. The flight stays, even with no tiles.

## Mosaics

`POST /mosaics` takes a `name` and `flights`, the ids of 1 to 100 different flights on one project. It picks
the tiles that they have by then, done or not, or with `prefix` just those whose names start with it. The
mosaic covers an optional `window` of the project's grid, as `[column, row, width, height]`. Without one, its
rectangle follows the rule for a result's, from the outermost corners of all its tiles. So it may leave out a
narrow tile's result, but never a valid pixel. The reply has its `id`, `name`, `project`, `status` (`waiting` or
`done`), count of `tiles`, `column`, `row`, `width`, `height` and `transform`.

A malformed request or an unknown field gets 400, and a flight that isn't the crew's 404. Mixed projects, no
tiles, over 10,000 tiles or over 2^29 pixels get 422.

- Each tile that holds a pixel's source point is sampled as for its own result, except that a neighbour past
  its edge is borrowed. That's the mean of the valid pixels at that place in the picked tiles that line up
  with it, even those outside the window. If one of those that has a pixel there, valid or not, is of the
  tile's own flight, then only that flight's tiles lend.
- So cutting a flight's picture into touching tiles leaves no seam, even where other flights overlap it. A cut
  can still show where a picture is spread over several flights, or where its own flight overlaps it.
- Two tiles line up if their t1, t2, t4 and t5 are equal, and their corners are a whole number of their
  pixels apart both ways, to within 0.01.
- The mosaic's pixel is the mean of the valid samples, or NaN if there are none.
- The download is an uncompressed GeoTIFF with one band of 32-bit floats. It states its transform, and NaN as
  nodata, but no coordinate system.
- A flight can't be deleted while a waiting mosaic names it, nor a tile while one has picked it. Wait for the
  mosaic, or delete it. A done mosaic outlives its flights and tiles.

A mosaic is made and stored in cells of up to 2^20 pixels, and the largest has 512 to about 1,000. After a
crash it goes on from the last one that was saved. If a picked tile's file is lost or damaged, the mosaic stays
`waiting`. If one of its own is, its download gets 503 or breaks off short of its `Content-Length`.

## Known limits

- A tile's download resumes only with both `Range` and its ETag in `If-Range`. `Range` alone gets the whole file,
  so `curl -C -` fails. A mosaic's download can't be resumed.
- Uploads that never finish can fill even a large server for about a minute.
- A crew's uploads wait while its deleted files are freed.
- A flood of logins takes room, which a restart gives back.
- Corners should be sent with all their digits. Touching, turned tiles of 5 cm pixels, with corners rounded to the
  millimetre, left 6,518 holes in 4 million pixels at threshold 1.

## Running a server

The server listens on `HOST` and `PORT`, and keeps its data in the folder that `DATA` names.

**Set `JOIN_CODE` before strangers can reach the server,** or anyone can sign up and take its room. A crew
then needs that code to join, but not to log in. With a code of under 16 characters, even an empty one, the
server refuses to start.

Allow it 512 MB of memory, as the container's limit or `STET_MEMORY`. That's enough for the largest tile and the
largest mosaic, however many crews are busy. With less, it accepts those that fit. Add 4 KB for each tile, flight,
project or mosaic's cell that's stored, and up to 25 KB more for a mosaic while it waits.

### When the server is full

A new tile or mosaic is accepted only if there's the memory and disk to finish it and all that's waiting, which a
restart doesn't forget. Otherwise it gets 507 and nothing is stored, so a drone has to keep its tile. Joining, and
adding a project, a drone or a flight, get 507 if they could take that room. A refusal takes a tenth of a second, and
only the log says whether memory or disk is short.

Crews can still log in, download, revoke drones and delete, and a repeat of a stored tile is answered as usual. Room
comes back as work is done and data is deleted, though files take some seconds to go. The server doesn't foresee
other programs' filling the disk, or a restart with less memory.

- **Memory.** All of this has to fit in 70% of the limit: what's stored, the largest waiting tile, 1 KB for each
  waiting tile, 6 KB for each of up to 10,000 tiles so that a flight can be deleted, and 8 MiB. So 128 MB takes one
  tile of about 65 MiB, or about 7,000 tiny ones, and the largest needs about 220 MB.
- **Disk.** The free space has to hold the new tile, every unwritten result, and 16 KiB and two inodes for each of
  those tiles. It also has to leave 16 MiB, plus four times the store's own files.
- **An upload counts from its first byte,** with its result, until it's accepted or dropped.
- **A mosaic counts** as a tile for each cell. In place of a tile's size, it needs memory for its tiles up to 32 MiB,
  2 KB for each, and four cells, which is at most 68 MiB. It needs disk for its unfinished cells and five more.

### How long a crew waits

Crews with tiles waiting get about equal shares of the work. A tile's work is its result's pixels, plus a sixteenth
of its own, plus 65,536 for saving it. On our test machine, a million of those take about 50 ms, and the largest tile
5 to 7 s. A large tile at right angles to the grid takes twice as long, and doesn't count for more. Two tiles are
worked on at a time if there's memory for both, and never two of one crew's.

- **Your first tile** waits for the two that are under way, and for at most one more of each other crew's.
  If only one other crew is busy, it starts at once.
- **Each later tile** waits while each other crew does at most as much work as your last tile was, and one
  tile more. That holds even if you paused in between, until the others have caught up or run out of tiles.
- **So a whole flight** waits while each other crew does about as much work as the flight is, and two tiles more.

Crews that arrive while you wait may go ahead of you too, but only until their first tiles add up to about
a minute's work. After that, your next tile waits like a first one. After a restart, every crew's does.

A mosaic takes a turn for each cell, or several where tiles lie deep or are much finer than the grid. Each turn counts
for the work that it took, and then the mosaic goes behind its crew's other work. A turn usually takes a tenth of a
second, seldom over one, and less than the largest tile does. Borrowing grows with the square of the tiles' depth, so
thousands in one place take seconds for each pixel at their edges.

Given a second CPU, busy crews barely slow an upload, even with `STET_CORES=1`. With only one, uploads beside two
busy crews take about five times as long.

## The proofs in detail

The proofs trust Stet's libraries for the store, files, sign-in and drones' keys. Whatever isn't called proved or
checked here is only tested.

### Results

It's **proved** that a result's bytes are its rectangle's pixels in reading order, with NaN just for nodata. Each is
sampled at its centre's rounded source point, from the four pixels around that with their bilinear weights, and is
nodata if the point is outside the tile. A neighbour is nodata exactly when it's past the edge, isn't finite, or is
one that the marker stands for. The pixel is valid exactly when the others' weight reaches the threshold. Its value
is within their range, and is their weighted mean unless rounding would take that outside.

It's also proved that the rectangle leaves out no pixel within 2^36 of the project's corner whose unrounded source
point is in the tile. That rests on a check at each upload, which refuses a tile that floats can't place precisely.

It's **only tested** that the marker is read correctly, that the formula for a source point is right, that a rectangle
is no larger than it needs to be and has the right `transform`, and that likely tiles pass the check. So is that the
proved code gets the right inputs, and that its answer is saved.

### Mosaics' pixels

It's **proved,** for the tiles that are loaded, that a pixel is nodata exactly when none has a valid sample, and is
otherwise within those samples' range. A neighbour inside a tile is its own, and one past its edge is borrowed,
unless it has no weight. A borrowed one is nodata exactly when no tile lends a valid pixel, and is otherwise within
those pixels' range. A rectangle has each pixel whose centre is between the outermost corners that it's given.

It's **only tested** that a pixel is the mean of its samples, that a cut changes neither the pixels nor the
rectangle, and that a sample leaves out nodata and meets the threshold. So are which tiles are picked, loaded, sampled
and borrowed from, and where each pixel is written. The tests read the GeoTIFF with their own reader, and not a GIS.

### Stored records

These are **proved** for every route and all background work, from an empty store on, and checked at every change:

- A project, flight, tile, result or mosaic is never altered once it's stored, and a project is never removed.
- Only your crew can delete its flights, tiles and results, or ask for and delete its mosaics.
- Only a drone with one of your crew's keys can add a flight or a tile for it.
- No tile outlasts its flight, and a result goes just when its tile does.
- A done mosaic stays done and keeps the same cells until it's deleted, and then they all go.
- A flight or a tile isn't deleted if a waiting mosaic is found to need it. Finding those mosaics is only tested.
- Deleting a tile never lowers the count that a flight numbers its new tiles by.

It's also proved that the step which deletes a tile changes no other tile or result, and that the one which saves an
upload calls it new exactly when its name is free, and has then added its row. A repeat gets 200 only after the check
of its stored file has passed.

A crew's quotas and an upload's size are **only checked at run time.** It's **only tested** that valid requests are
accepted, that files outlast crashes and disk faults, that damage is noticed, and that deleted files are freed. So are
telling a repeat from a different tile, and the handling of idempotency keys.

### Keeping crews apart

It's **proved** that a request can look inside only its own crew's flights, tiles and mosaics, and that looking one up
gives the same answer whatever other crews have stored. The background worker is trusted with every crew's, and
the server's totals cover them all. With a join code set, it's proved that joining needs a code of the same SHA-256.

It's **only tested** that each route answers with those lookups, that lists and writes give nothing away but that the
server is full, and that the join code is read correctly and never shown. A crew can tell from its waits that others
are busy.

### Finishing the work

These steps are **proved:**

- An upload is stored only after a check for room has passed, and a new tile is saved together with its job.
- After a restart, the search finds each waiting mosaic, and each waiting tile of a flight that it looks at. It skips
  a flight with as many results as tiles.
- A waiting tile that reaches the worker is put in line. The line gives out each crew's work once, in order and one
  at a time. If any is in line and none is running, it gives one out.
- What's given out is tried, and a mosaic goes back in line after its turn, unless it's judged to be done or deleted.
- A try that fails is put aside, unless the server is stopping, and goes back in line when it's taken out. Keeping
  those and the line can't crash the server, unless it runs out of memory.
- A deleted tile's result is dropped, even if a tile with a later number has taken its name.

It's **only checked at run time** that a tile is owed room for just as long as it has no result. It's **only tested**
that those steps add up to finishing everything, that tiles are numbered in order, that shares are fair, and that the
check for room is right and is made by each route. The figures for memory were measured. Logins and requests under
way have only the other 30%, and if a flood took it all, a try would fail and be made again later.

## Changing the code

AGENTS.md says where things are and how to test them, and NOTES.md lists the rules that must always hold.

One module comes from outside the kit, as `grade notes` remarks. The server reads its stored files with
server/blobs, since server/attachments keeps them there and has no call of its own to read one back. Only `read`
and `is_whole` in src/pixel_files.stet call it, so check those when you upgrade Stet. `is_whole` goes by the causes
`missing` and `damaged` in its failures, which src/uploads.tests checks.
