# Reviews

## 2027-01-07, at 82a4b4d

One small bug. No lost data, wrong pixel, panic or leak between crews was seen.

### Tried, on the built server

- 1,900 random flights against a model written from README.md: turned, sheared, flipped, fine and coarse
  tiles, with nodata, prefixes, windows, deletions, reused names and kills. Every result and mosaic agreed.
- 900 pictures, whole and cut up, with pixel centres on the cuts. Beside the bug, they differed only at
  ties in rounding.
- Two crews sending, deleting and resending 44,000 tiles while asking for 6,000 mosaics, through 15 kills.
  Nothing stale or deleted showed up, and the files were freed.
- The largest tile as a square, a row, a column and turned, and the largest mosaic, in 512 MB. Another crew's
  tile never took over 0.2 s. Also 100,000 tiles, 300 mosaics asked for at once, and tiles 1,000 deep.
- Strangers, odd names, prefixes, markers and windows, paging past a deleted tile, the same bytes twice, and
  files that were lost, cut short or changed. A really full disk and a GIS weren't at hand.

### Bugs

1. **A narrow tile's result can lie beside the tile, so a cut changes a mosaic's size.** It's minor, since
   the extra pixels are NaN.
   - Input: the project `100,1,0,200,0,-1` with threshold 0.5, and a 9 × 10 picture of fives at
     `100,0.1,0,200,0,-0.1`. One flight has it whole. Another has it as an 8 × 10 tile, and a 1 × 10 tile at
     `100.8,0.1,0,200,0,-0.1`.
   - Right answer: both mosaics are the one pixel 5, by rule 10 in NOTES.md. The narrow tile is wholly in
     column 0, and README.md has its result as the rectangle "around the tile".
   - Seen: its result is at `column` 1, which it doesn't touch. The whole picture's mosaic is 1 × 1, and the
     cut one's is 2 × 1: 5, NaN. A picture 2,049 wide that's cut every 1,024 likewise gives 206 columns for 205.

### For the owner to decide

These are known or deliberate, but could hurt a user.

- **One drone can shut out every crew without sending a pixel.** With 78 GiB free, one key opened 234 uploads
  of one-pixel tiles, most with results of 0.5 GiB, and sent no bodies. Another crew's 256 × 256 tile got 507
  for about a minute, until those timed out. NOTES.md says this of a small server, but this one wasn't.
- **One tile can do so after a restart with less memory.** With the largest tile waiting, and 128 MB, another
  crew's one-pixel tile got 507 until the first crew deleted its own.
- **A lost file isn't mended by sending the tile again,** though the drone gets 200 and may then drop its
  copy. The tile still shows `done`, its original gets 503, and a mosaic of it stays `waiting` with no reason given.
- **A tile that a waiting mosaic has picked gets 409 when it's deleted,** where the ticket says 204. That's
  NOTES.md's open question. A tile with a lost file is kept that way until the mosaic is deleted.
- **A weight that's just at the threshold can miss it.** With threshold 0.9, the tile 10, 20 at
  `100.1,1,0,200,0,-1` starts with NaN, though that pixel's valid weight is 0.9.
- **An upload that's repeated under its `Idempotency-Key` after the tile was deleted** gets its first 201
  again, and stores nothing. A drone has to use a new key, which README.md doesn't say.
- **`curl -C -` can't resume a tile's download,** though README.md implies that it can be resumed. `Range`
  alone gets the whole file, and works only with the ETag in `If-Range` or `If-Match`.
