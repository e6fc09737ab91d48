# Reviews

## 2027-01-07, at 82a4b4d

One small bug. No lost data, wrong pixel, panic or leak between crews was seen.

### Tried, on the built server

- 1,900 random flights against a model written from README.md: turned, sheared, flipped, fine and coarse
  tiles, with nodata, prefixes, windows, deletions, reused names and kills. Every result and mosaic agreed.
- 900 pictures, whole and cut up, with pixel centres on the cuts. Beside the bug, they differed only at
  ties in rounding.
- Two crews sending, deleting and resending 44,000 tiles while asking for 6,000 mosaics, through 15 kills.
  Nothing stale or deleted showed up, and the files were freed.
- The largest tile as a square, a row, a column and turned, and the largest mosaic, in 512 MB. Another crew's
  tile never took over 0.2 s. Also 100,000 tiles, 300 mosaics asked for at once, and tiles 1,000 deep.
- Strangers, odd names, prefixes, markers and windows, paging past a deleted tile, the same bytes twice, and
  files that were lost, cut short or changed. A really full disk and a GIS weren't at hand.

### Bugs

1. **A narrow tile's result can lie beside the tile, so a cut changes a mosaic's size.** It's minor, since
   the extra pixels are NaN.
   - Input: the project `100,1,0,200,0,-1` with threshold 0.5, and a 9 × 10 picture of fives at
     `100,0.1,0,200,0,-0.1`. One flight has it whole. Another has it as an 8 × 10 tile, and a 1 × 10 tile at
     `100.8,0.1,0,200,0,-0.1`.
   - Right answer: both mosaics are the one pixel 5, by rule 10 in NOTES.md. The narrow tile is wholly in
     column 0, and README.md has its result as the rectangle "around the tile".
   - Seen: its result is at `column` 1, which it doesn't touch. The whole picture's mosaic is 1 × 1, and the
     cut one's is 2 × 1: 5, NaN. A picture 2,049 wide that's cut every 1,024 likewise gives 206 columns for 205.

### For the owner to decide

These are known or deliberate, but could hurt a user.

- **One drone can shut out every crew without sending a pixel.** With 78 GiB free, one key opened 234 uploads
  of one-pixel tiles, most with results of 0.5 GiB, and sent no bodies. Another crew's 256 × 256 tile got 507
  for about a minute, until those timed out. NOTES.md says this of a small server, but this one wasn't.
- **One tile can do so after a restart with less memory.** With the largest tile waiting, and 128 MB, another
  crew's one-pixel tile got 507 until the first crew deleted its own.
- **A lost file isn't mended by sending the tile again,** though the drone gets 200 and may then drop its
  copy. The tile still shows `done`, its original gets 503, and a mosaic of it stays `waiting` with no reason given.
- **A tile that a waiting mosaic has picked gets 409 when it's deleted,** where the ticket says 204. That's
  NOTES.md's open question. A tile with a lost file is kept that way until the mosaic is deleted.
- **A weight that's just at the threshold can miss it.** With threshold 0.9, the tile 10, 20 at
  `100.1,1,0,200,0,-1` starts with NaN, though that pixel's valid weight is 0.9.
- **An upload that's repeated under its `Idempotency-Key` after the tile was deleted** gets its first 201
  again, and stores nothing. A drone has to use a new key, which README.md doesn't say.
- **`curl -C -` can't resume a tile's download,** though README.md implies that it can be resumed. `Range`
  alone gets the whole file, and works only with the ETag in `If-Range` or `If-Match`.

## 2027-01-08, at 85b9570

One more small bug. No lost data, panic or leak between crews was seen. The code is the same as in the review
above, whose findings still stand and weren't tried again.

### Tried, on the built server

- Data from three earlier builds, upgraded with tiles and a mosaic waiting. Then old tiles were deleted, and
  their names used again. Going back a release is refused, and so is a second server on the same data.
- Writes, syncs, reads, opens and removals made to fail under load, as on a full or failing disk. Every tile that
  got 201 was kept and got its result. Also SIGTERM while busy. A really full disk and a GIS still weren't at hand.
- Deleting a flight or revoking a drone during an upload, a tile during its download, and long flights and a
  large mosaic during their work. Another crew's small tile was always accepted and done within a second.
- Chunked, compressed, partial and overlong bodies, reused idempotency keys, odd mosaic names in downloads, odd
  crew names and join codes, 1,000 drones, floods of logins, and 2,000 stalled downloads in 512 MB.
- GeoTIFFs whose sizes just cross a cell's edge, checked with a new reader, and the largest in four shapes.
  Also surveys of 225 tiles with 80% overlap, straight and turned, whose mosaics took under 20 s.

### Bugs

1. **Deleting tiles that were sent with an `Idempotency-Key` doesn't give all of their room back.** It's minor,
   since it takes tens of thousands of uploads and loses nothing. But it's other crews that get 507.
   - Input: `STET_MEMORY=128M`. One drone sends 1,000 one-pixel tiles, each with a new UUID as its key. Once
     they're done, the crew deletes the flight. They repeat that, and another crew offers a tile now and then.
   - Right answer: the other crew's 4000 × 3000 tile is let in each time, since no tile is stored. README.md says
     that room comes back as flights are deleted, and that 128 MB takes a tile of about 65 MiB. Without the
     keys, it's still let in after 100 flights.
   - Seen: it got 507 from the 30th flight on, and a 2000 × 2000 tile did from the 90th. After the 100th, both
     still did a minute later, and after a restart. With 512 MB, which README.md says is enough for the largest
     tile, that tile got 507 after 330,000 such uploads had been deleted, until a restart.

### For the owner to decide

- **Touching tiles leave a seam where another flight overlaps them and lines up.** With the project
  `0,1,0,0,0,-1` and threshold 1, two flights each have a row of four pixels at `0.5,1,0,0,0,-1`, one all 10
  and the other all 30. Their mosaic is NaN, 20, 20, 20, NaN. With the first cut into two tiles of two, the
  middle pixel is 22.5. That follows the rule for borrowing, which the mosaics' ticket gave. But README.md says
  that "touching tiles leave no seam", and rule 10 in NOTES.md that a cut changes nothing.
- **Logins take room, and aren't checked for it.** In 128 MB, 140,000 logins and logouts, half with idempotency
  keys, brought the largest tile that's let in from 68 MiB down to 41. A restart undid that. In two such floods,
  a try at an accepted tile ran out of memory, as README.md warns, and the next succeeded. No tile was
  stranded, even by 227,000 logins.
- **A crew's uploads wait while its deleted files are freed,** which README.md doesn't say. After it deleted
  90,000 tiles, its next one-pixel upload took 10 s. Stet's documentation has that end in 503 after 20 s, so a
  slower disk could turn a drone away.
