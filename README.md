# Drone tile reprojection

An HTTP service that puts drones' raster tiles on a project's common grid. A crew gives each drone a
key, and the drone uploads its tiles as it lands. They're resampled bilinearly in the background, with
equal shares for crews, and the crew downloads each result beside its original. It can also have its
flights stitched into one map, a mosaic, which it downloads as a GeoTIFF.

## Running it

    stet build
    tmp/main

It listens on `HOST` and `PORT` (127.0.0.1:8080), and keeps its data in the folder `DATA` (data/).
Allow it 512 MB of memory, however many crews are busy, and 4 KB more for each tile, flight or project that's
stored. A mosaic takes 4 KB for each of its cells (see "Mosaics"), and up to 25 KB more while it waits.
That's the container's limit, or `STET_MEMORY`, and is enough to accept the largest tile and the largest
mosaic. With less, it takes those that fit (see "When the server is full").

**Set `JOIN_CODE` before strangers can reach the server,** or anyone can sign up and take its room. A crew
then needs that code to join, but not to log in. With a code of under 16 characters, even an empty one, the
server refuses to start.

With curl and Python, in another shell:

    URL=127.0.0.1:8080
    field() { python3 -c "import json, sys; print(json.load(sys.stdin)['$1'])"; }

    # A crew signs up, creates a project and registers a drone.
    CREW=$(curl -s $URL/join --json '{"name": "north", "password": "a long password"}' | field token)
    PROJECT=$(curl -s $URL/projects --oauth2-bearer $CREW \
      --json '{"name": "Quarry", "transform": [100, 1, 0, 200, 0, -1], "threshold": 0.5}' | field id)
    DRONE=$(curl -s $URL/drones --oauth2-bearer $CREW --json '{"name": "Hawk"}' | field key)

    # The drone starts a flight, and uploads four pixels that are half a pixel off the grid.
    FLIGHT=$(curl -s $URL/flights --oauth2-bearer $DRONE \
      --json "{\"name\": \"Dawn\", \"project\": \"$PROJECT\"}" | field id)
    python3 -c "import struct; open('t1.f32', 'wb').write(struct.pack('<4f', 10, 20, -9999, 40))"
    curl -s -T t1.f32 --oauth2-bearer $DRONE \
      "$URL/flights/$FLIGHT/tiles/t1?width=4&height=1&transform=100.5,1,0,200,0,-1&nodata=-9999"

    # A moment later, this prints 10 15 20 40 nan.
    sleep 1
    curl -s $URL/flights/$FLIGHT/tiles/t1/reprojected --oauth2-bearer $CREW | od -An -f -w20

    # The crew has the flight made into a map.
    MOSAIC=$(curl -s $URL/mosaics --oauth2-bearer $CREW \
      --json "{\"name\": \"Quarry\", \"flights\": [\"$FLIGHT\"]}" | field id)
    sleep 1
    curl -s $URL/mosaics/$MOSAIC/geotiff --oauth2-bearer $CREW -o quarry.tif

## Tiles and grids

- A tile is `width` × `height` little-endian 32-bit floats, row by row from the top. A pixel is nodata
  if it's NaN, infinite or equal to the optional `nodata`. A result has the same format, and its nodata
  is always NaN.
- If `nodata` is 3.4e38 or more, it stands for every pixel of 3.4e38 or more, and likewise for -3.4e38 or
  less, all as 32-bit floats. So -3.40282e38 marks the lowest float. `nodata=nan`, in any letter case, is the
  same as leaving it out.
- An upload with an empty `nodata`, or with any parameter but `width`, `height`, `transform` and `nodata`,
  gets 400, whose `field` names it.
- A `transform` is GDAL's six numbers. The point `column` pixels across and `row` down from the top left
  corner is at x = t0 + column·t1 + row·t2, y = t3 + column·t4 + row·t5. A pixel's value is at its
  centre. A tile and its project have to use the same map coordinates.
- A project's `threshold` is the valid weight that an output pixel needs: above 0, and at most 1.
- Source points are rounded to 1/65,536 of a pixel, and values to 32-bit floats. So a pixel whose weight is
  that close to the threshold may fall on either side of it.
- A result is the rectangle of the project's grid around the tile. The tile's JSON gives its `column`,
  `row`, `width`, `height` and `transform` under `reprojected`, so results stitch by whole pixels.
- It runs between the tile's outermost corners, and leaves out an edge column or row that they reach into by a
  quarter of a pixel or less. Where that leaves no column or no row, it's the one that holds the tile's middle.

If a tile's file is lost or damaged on the server, its download gets 503, and if it has no result yet, it
stays `waiting` and only the log says why. Sending it again under its name changes nothing, and gets 409
with the error `damaged`. Delete it first, or have the data restored from a backup. To tell, the server reads the
whole stored file at every repeat, and answers 503 if it can't just then.

A crew can delete one bad tile, done or not. Its room comes back as a deleted flight's does, new mosaics leave
it out, and the flight's drone may send a new tile under its name. The flight stays, even with no tiles.

## Mosaics

`POST /mosaics` takes a `name` and `flights`, the ids of 1 to 100 different flights on one project. It picks
the tiles that they have by then, done or not, or with `prefix` just those whose names start with it. The
mosaic covers an optional `window` of the project's grid, as `[column, row, width, height]`. Without one, its
rectangle follows the rule for a result's, from the outermost corners of all its tiles. So it may leave out a
narrow tile's result, but never a valid pixel. The reply has its `id`, `name`, `project`, `status` (`waiting` or
`done`), count of `tiles`, `column`, `row`, `width`, `height` and `transform`.

A malformed request or an unknown field gets 400, and a flight that isn't the crew's 404. Mixed projects, no
tiles, over 10,000 tiles or over 2^29 pixels get 422.

- Each tile that holds a pixel's source point is sampled as for its own result, except that a neighbour past
  its edge is borrowed. That's the mean of the valid pixels at that place in the picked tiles that line up
  with it, even those outside the window. If one of those that has a pixel there, valid or not, is of the
  tile's own flight, then only that flight's tiles lend.
- So cutting a flight's picture into touching tiles leaves no seam, even where other flights overlap it. A cut
  can still show where a picture is spread over several flights, or where its own flight overlaps it.
- Two tiles line up if their t1, t2, t4 and t5 are equal, and their corners are a whole number of their
  pixels apart both ways, to within 0.01.
- The mosaic's pixel is the mean of the valid samples, or NaN if there are none.
- The download is an uncompressed GeoTIFF with one band of 32-bit floats. It states its transform, and NaN as
  nodata, but no coordinate system. Unlike a tile's download, it can't be resumed.
- A flight can't be deleted while a waiting mosaic names it, nor a tile while one has picked it. Wait for the
  mosaic, or delete it. A done mosaic outlives its flights and tiles.

A mosaic is made and stored in cells of up to 2^20 pixels, and the largest has 512 to about 1,000. After a
crash it goes on from the last one that was saved. If a picked tile's file is lost or damaged, the mosaic stays
`waiting`. If one of its own is, its download gets 503 or breaks off short of its `Content-Length`.

## How long a crew waits

Crews that have tiles waiting get about equal shares of the work, however many flights or drones they
have. A tile's work is its result's pixels, plus a sixteenth of its own, plus 65,536 for saving it. On our
test machine, a million of those take about 50 ms, and the largest tile 5 to 7 s. A large tile that's
at right angles to the grid takes twice as long, and doesn't count for more. Two tiles are worked on at a
time if there's memory for both, and never two of one crew's.

- **Your first tile** waits for the two that are under way, and for at most one more of each other crew's.
  If only one other crew is busy, it starts at once.
- **Each later tile** waits while each other crew does at most as much work as your last tile was, and one
  tile more. That holds even if you paused in between, until the others have caught up or run out of tiles.
- **So a whole flight** waits while each other crew does about as much work as the flight is, and two tiles
  more. Beside five busy crews, a flight that takes a second alone takes at most about six, plus the time of
  two tiles for each of them.

Crews that arrive while you wait may go ahead of you too, but only until their first tiles add up to about
a minute's work. After that, your next tile waits like a first one. After a restart, every crew's does.

A mosaic takes a turn for each cell, which counts as a tile does here. Where tiles lie deep or are much finer
than the grid, a cell takes several turns, and each counts for the samples, borrowing and reading that it
took. A turn is usually a tenth of a second's work, seldom over a second's, and less than the largest tile's
even with 10,000 tiles in one place. After each, the mosaic goes behind its own crew's other tiles and
mosaics. The largest takes about as long as its pixels would as results. Borrowing grows with the square of
the tiles' depth, so thousands in one place take seconds for each pixel at their edges.

Pixels are worked out on helper threads, so busy crews barely slow an upload, even with `STET_CORES=1`. That
takes a second CPU. On a machine with only one, uploads beside two busy crews take about five times as long.

## When the server is full

A new tile is accepted only if there's the memory and disk to finish it and every crew's accepted tiles
and mosaics. Otherwise it gets 507 and nothing is stored, so the drone has to keep it. The same goes for a new
mosaic. Joining, and adding a project, a drone or a flight, get 507 if they could take that room. The reply
says only that the server is full, and the log says whether of memory or disk. It takes a tenth of a second,
since the server looks twice.

Crews can still log in, download, revoke drones and delete tiles, flights and mosaics, and a repeat of a stored
tile still gets 200, or 409 if that's damaged. Room comes back as work is done and as those are deleted,
though files take some seconds to go. What's owed still counts after a restart. The server doesn't foresee other
programs' filling the disk, or a restart with less memory.

- **Memory.** All of this has to fit in 70% of the limit: what's stored, the largest tile that has no result
  yet, 1 KB for each such tile, 6 KB for each of up to 10,000 tiles so that a flight can be deleted, and 8 MiB.
  So 128 MB takes one tile of about 65 MiB, or about 7,000 tiny ones, and the largest needs about 220 MB.
- **Disk.** The free space has to hold the new tile, every result that isn't written yet, and 16 KiB and two
  inodes for each of those tiles. It also has to leave 16 MiB, plus four times the store's own files.
- **An upload counts from its first byte,** with its result, until it's accepted or dropped.
- **A mosaic counts** as a tile for each of its cells. In place of a tile's own size, it needs the memory for a
  turn: its tiles up to 32 MiB, 2 KB for each, and four cells, which is at most 68 MiB. On disk, it needs the
  cells that aren't done yet and five more, which is at most 20 MiB more.

## Routes

Send the crew's token or the drone's key as a bearer token.

| Route | Caller | What it does |
|-|-|-|
| `POST /join`, `POST /login` | anyone | Takes `name` and `password`, and returns the crew's `token`. With `JOIN_CODE` set, joining also needs that as `code`, or gets 403 |
| `POST /logout` | crew | Ends the session |
| `POST /projects` | crew | Creates a project from `name`, `transform` and `threshold` |
| `GET /projects` | crew | Lists the projects that it created |
| `GET /projects/:id` | any crew | Shows a project. Give other crews its id, and they can fly for it too |
| `POST /drones` | crew | Takes `name`, and shows the drone's `key` once. Ten minutes after logging in, it needs `password` too |
| `GET /drones`, `DELETE /drones/:id` | crew | Lists its drones, or revokes one |
| `POST /flights` | drone | Starts a flight from `name` and `project` |
| `PUT /flights/:id/tiles/:name` | drone | Uploads a tile, as above: 201, or 200 if it's a repeat, 409 if another has that name (`name_in_use`) or the stored one is `damaged`, or 507 if there's no room |
| `GET /flights`, `GET /flights/:id` | crew | Shows flights, with counts of `tiles` and `tiles_done` |
| `DELETE /flights/:id` | crew | Deletes a flight with its tiles and results, or gets 409 while a waiting mosaic names it |
| `GET /flights/:id/tiles`, `…/tiles/:name` | crew | Shows tiles, with a `status` of `waiting` or `done` |
| `GET …/tiles/:name/original` | crew | Downloads the tile as it was sent |
| `GET …/tiles/:name/reprojected` | crew | Downloads its result, or gets 409 while it's waiting |
| `DELETE /flights/:id/tiles/:name` | crew | Deletes a tile with its result, or gets 409 while a waiting mosaic has picked it |
| `POST /mosaics` | crew | Asks for a mosaic, as above: 201, or 507 if there's no room |
| `GET /mosaics`, `GET /mosaics/:id` | crew | Shows mosaics, with the newest first |
| `DELETE /mosaics/:id` | crew | Deletes a mosaic, done or not |
| `GET /mosaics/:id/geotiff` | crew | Downloads it, or gets 409 while it's waiting |
| `GET /healthz` | anyone | Says that the server is up |

Projects, flights, tiles and mosaics are listed in pages: pass `limit`, and the last page's `next` as `from`.
A tile's name is up to 100 letters, digits, dots, dashes or underscores.

That name makes an upload safe to repeat, so an upload ignores any `Idempotency-Key` header. `POST /projects`,
`/drones`, `/flights` and `/mosaics`, and every `DELETE`, go by it. For a day, a repeat under the same key changes
nothing and gets the first reply, even if what it shows has been deleted. A drone's `key` isn't shown twice, so that
repeat gets 409. Any key but an upload's takes about 1 KB of room for that day, and deleting doesn't give it back.

A tile may have 2^25 pixels (128 MiB), its result 2^27, and a flight 10,000 tiles. A crew may have 1,000
projects, 1,000 drones, 100,000 flights, 100,000 tiles, 1,000 mosaics, and 100 GiB of tiles, results and
mosaics.

## What's proved, and what isn't

The proofs trust Stet's libraries for the store, files, sign-in and drones' keys.

### Pixels

**Proved,** for every tile, threshold and grid:

- A result's bytes are its rectangle's pixels in reading order, in pieces that follow one another to the
  end. Nodata is NaN, and a valid pixel never is.
- Each pixel is sampled at its centre's source point, rounded to the nearest 1/65,536 of a pixel. If that
  is outside the tile, it's nodata.
- Inside it, the neighbours are the four pixels around the point, with their bilinear weights.
- A neighbour is nodata exactly when it's past the edge, isn't finite, or is one that the marker stands for.
- The pixel is valid exactly when the weight of the neighbours that aren't nodata reaches the threshold.
- Its value is between the smallest and the largest of those neighbours. It's their weighted sum divided
  by their weight, in floats, unless rounding would take that out of their range. Nodata is in neither.
- A result's rectangle leaves out no pixel whose source point, before it's rounded, is in the tile. That
  covers the pixels within 2^36 of the project's corner. It rests on a check at each upload, which refuses a
  tile that floats can't place to a fifth of a pixel.

**Only tested:** reading the marker from the query, the formula that turns two transforms into a source point
(against a plain model), that a rectangle is no larger than it needs to be, lies on its tile and has the right
`transform`, that likely tiles pass the check, and that the proved code is given the right tile, marker, grid,
rectangle and threshold, and its answer is saved.

### Mosaics' pixels

**Proved,** for any tiles that are loaded for a pixel:

- It's nodata exactly when none of them has a valid sample, and otherwise between the smallest and the largest
  of those samples.
- A neighbour inside a tile is that tile's own, and one past its edge is borrowed, unless it has no weight.
- A borrowed neighbour is nodata exactly when no tile lends a valid pixel, and otherwise within those pixels'
  range.

**Only tested,** against a plain model:

- That a pixel is the mean of its samples, and that a picture's mosaic is the same however it's cut, even
  under other flights.
- Which tiles hold a point, which line up, which of those lend, and which pixel each one lends.
- That a sample leaves out nodata and meets the threshold. It uses the proved code under "Pixels", but that
  it does so isn't proved.
- That the right parts of the right tiles are loaded, and each pixel is written in its place.

**Proved** of the steps that find a mosaic's rectangle: joining two tiles' corners loses no point between them, and
the rectangle has each pixel whose centre is between the outermost. It's **only tested** that those are the picked
tiles' corners, that no valid pixel is left out, and that the rectangle is no larger than the rule says, however a
picture is cut.

Picking the tiles and writing the GeoTIFF are only tested too. No GIS was at hand, so the tests read that file
with a reader of their own.

### Stored data

These proofs are about the server's records, and not the bytes in the files that those name.

**Proved** for every route and all background work, from an empty store on, and also checked at every change:

- A project, flight, tile, result or mosaic is never altered once it's stored, and a project is never removed.
- Only your crew can delete its flights, tiles and results, or ask for and delete its mosaics.
- Only a drone with one of your crew's keys can add a flight or a tile for it.
- No tile outlasts its flight, and a result goes just when its tile does.
- A done mosaic stays done and keeps the same cells until it's deleted, and then they all go.
- A flight or a tile isn't deleted if a waiting mosaic is found to need it. Finding those mosaics is only tested.
- Deleting a tile never lowers the count that a flight numbers its new tiles by.

**Proved** of the step that deletes a tile: it removes that tile and its result, and changes no other tile or
result.

**Only checked at run time:** the limits on a crew's projects, flights, tiles, mosaics and bytes, and that a tile's
bytes are as many as its size says.

**Only tested:** that valid requests are accepted, and that files outlast crashes and disk faults. So is that a
deletion is given the tile that you named, that its files are freed, that a new mosaic leaves it out, and that
a mosaic's flights are still there when it's accepted.

### Answering an upload

**Proved:** the step that saves an upload calls it new exactly when its name is free, and has then added its row.
The step that answers gives a repeat 200 only after the check of the stored file has passed.

**Only tested:** that the check notices any loss or damage, that a repeat is told from a different tile, and that an
`Idempotency-Key` changes no answer and leaves no row. slow/keyed_uploads.py sends 50,000 tiles with keys.

### Keeping crews apart

**Proved:**

- A request can look inside only its own crew's flights, tiles and mosaics. A drone's request counts as its
  crew's. The server's totals of sizes, and its list of the flights that waiting mosaics need, cover all crews.
- Only the background worker can look inside every crew's, and no request can use that right. The worker's own
  code is trusted with it.
- Looking up one flight, tile, mosaic or download gives the same answer, or the same refusal, whatever other
  crews have stored. That says nothing of timing, and a crew can tell from its waits that others are busy.

**Only tested:** that each route answers with those lookups and keeps crews apart, and that the lists and the
writes give nothing away but that the server is full.

### Joining

**Proved:** with a join code set, `POST /join` signs a crew up only if its code matches, as compared by SHA-256.

**Only tested:** reading the setting and the request's `code`, and that no reply, log or file shows it.

### Getting a result

Every accepted tile and mosaic is to be finished, even after a crash. As a whole, that's **only tested**.
These steps of it are **proved**:

- A new tile and the job of reprojecting it are saved together.
- After a restart, the search of a flight finds each tile that has no result. It skips a flight with as many
  results as tiles. The search for mosaics finds each one that's waiting.
- A waiting tile that reaches the worker is put in line.
- The line gives out each crew's tiles and mosaics once each, in order, and one at a time. If any is in line
  and none is running, it gives one out.
- Each one that's given out is tried, unless it's judged to be done or deleted. Under the same condition, a
  mosaic goes back in line after each turn that succeeds. That judgement is only tested.
- A try that fails is put aside for later, unless the server is stopping. What's put aside is never lost, and
  goes back in line when it's taken out.
- The step that keeps a result drops it if its tile has been deleted, even if a later tile has taken the name.
  Tiles are told apart by number, and that each upload gets the next number is only tested.
- Keeping the line and what's put aside can't crash the server, unless it runs out of memory.

**Only tested:** that each job reaches the worker, that a restart searches every flight and lines up the mosaics
that it finds, that the worker wakes up, and that each crew gets its turn. So are the crews' shares and waits,
that asking for a mosaic adds its job, that each of its turns gets further, and how long one can be.

test/largest.py runs the largest tile through the built server, test/memory.py several of those in limited
memory, slow/longest_flight.py the longest flight, and slow/shares.py small flights beside large ones.
test/busy_core.py checks that the pixels aren't worked out on the thread that serves uploads.
test/largest_mosaic.py runs the largest mosaic with a kill, and slow/mosaics.py times a small flight beside the
largest, deepest, finest and thinnest.

### Keeping room

**Proved:** an upload is stored only after a check for room has passed.

**Only checked at run time:** that a tile is counted as needing room for just as long as it has no result.

**Only tested:** that the check is right, that it's given the tile's sizes, and that the other routes make it. The
figures for memory were measured. src/room.tests fills a simulated disk, and test/full.py and
test/mosaic_memory.py the built server's memory. Nothing is set aside for logins and for requests under way but
the other 30% of memory. If a flood of those took it all, a try would fail, and be made again later.
test/steady_memory.py asks for room over and over while large tiles are loaded and freed.

## One module from outside the kit

The server reads a stored tile or cell with `blobs.read`, from server/blobs, which this copy of Stet has no
documentation for, and `grade notes` says isn't part of it. server/attachments keeps its files there and
says to read one by its `blob`, but its own calls only send a file to a client. The only other way is to
guess the files' names on disk. package.stet keeps the module to src/pixel_files.stet, where `read` and `is_whole`
each call it, so check those when you upgrade Stet. `is_whole` goes by the causes `missing` and `damaged` in its
failures, which src/uploads.tests checks.
