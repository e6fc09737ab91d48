# Notes

## Rules that must always hold

1. A nodata pixel in my tile, such as one that my marker stands for, never contributes to a result or a mosaic.
2. An output pixel is valid only when its valid neighbours' weight reaches the project's threshold. It's then
   their weighted mean, so it is never below the smallest or above the largest of them.
3. A result's pixel whose source point is outside my tile is nodata.
4. A mosaic's pixel is the mean of its tiles' valid samples, and never outside their range. Samples that
   miss the threshold don't add up to a valid one.
5. However I cut a flight's picture into touching tiles, the mosaic has the same rectangle and, apart from
   rounding, the same pixels, even where other flights overlap it.
6. When my drone gets 200 or 201 for a tile, the server has that tile, whole. It's kept as I sent it and gets its
   result, even if the server crashes, and however much any crew stores or sends afterwards, until my crew
   deletes it or its flight.
7. Once my mosaic is accepted, it's finished from just the tiles that were accepted by then, even if the server
   crashes. Until it's done or deleted, it keeps its room, each flight that it names, even one with no picked
   tile, and each tile that it counts in its `tiles`, even one that's outside its `window` or whose file is lost.
   Deleting one of those gets 409. A tile that its `prefix` left out, or that came later, can be deleted.
8. Deleting a tile changes no other tile or its result, not even a later one under the same name. A mosaic that I
   ask for afterwards has nothing of that tile in it.
9. Only my crew's drones can upload for us, and only my crew can see or delete our tiles and mosaics. Crews on
   one project share only its grid.
10. With a join code set, nobody becomes a crew without it.
11. Crews that have tiles or mosaics waiting get about equal shares of the work. A crew earns no more by having
    been idle, or by spreading its tiles over more flights or drones. So other crews' large flights don't hold up
    my small one, however many there are, nor their many small tiles my large one. Their mosaic, however large,
    holds me up no longer than the largest tile would.

## Other rules

### Crews, drones and projects

- A crew has one account, which can't be deleted. Changing the join code shuts out no crew that has joined.
- A drone uploads only to flights that it started. A new key is a new drone, and starts a new flight.
- Revoking a drone keeps its flights, and refuses an upload that's under way.
- Each project states its threshold, and there is no default.
- A grid may have any shift, scale, rotation or shear. A drone that works in degrees has to convert its
  transform to the project's units.

### Uploads

- A tile is one band, so each band of a colour picture is a tile of its own.
- `nodata` has to be finite, or `nan` with no sign. In a number such as `1e+38`, the plus is sent as `%2B` or
  left out.
- A tile more than 2^36 pixels from its project's corner is refused with 422. So is a nearer one that
  floats can't place to a fifth of a pixel, as when a grid's axes are nearly parallel, or the tile's pixels
  are so small that the corner is over 10^22 of them away.
- A repeat has the stored tile's pixels, size and transform, and the same number as `nodata`, even where another
  would stand for the same pixels. It checks only the original's file, so it gets 200 even if the result is lost.
  One that's still arriving when its tile is deleted is a new tile, and gets 201, or 507 on a full server. One
  that had all arrived counts as coming first, but gets 503 if the deleted tile's file is already gone.

### Pixels and rectangles

- In a tile's own result, a neighbour past its edge is nodata. So a high threshold also trims up to half a
  pixel from each edge.
- The rounded source point decides a weight that's just at the threshold: 0.8 reaches 0.8, but 0.9 misses 0.9.
- A source point on a tile's top or left edge is inside it, and one on its bottom or right edge isn't. Where
  tiles line up and touch, the one whose top or left edge it is takes the point, however that's rounded. Tiles
  that leave a sliver between them have no sample for a point in it.
- A tile that's smaller than a project's pixel may get a result that's all nodata. Nothing is averaged beyond
  the four neighbours, however coarse the project's grid is.
- A corner that's within a millionth of a pixel of a quarter counts as on it, so that rounding doesn't let a cut
  change a rectangle. A middle that's on an edge, or as close, is in the column or row after that edge.
- A stored tile or mosaic keeps the rectangle that it was given, even by an earlier release's rule.

### Mosaics

- An empty `prefix` picks every tile, and letter case counts. A named flight with no picked tile still has
  to be on the same project.
- A `window` may lie clear of the tiles, and is then all NaN. One whose `column` or `row` is past 2^36 gets 422,
  as a tile there does.
- A tile that's deleted while a mosaic is being asked for is either left out of it, or kept with 409.
- Mosaics' names needn't differ, and a mosaic counts toward the 100 GiB from its 201, at 4 bytes a pixel.
- Deleting a mosaic breaks off a download of it that's under way.

### Work and room

- Every tile is reprojected in the background, however small its flight. One that fails, as on a full
  disk, stays `waiting` and is tried again for as long as it takes. Each try counts toward its crew's
  share, and a tile that's deleted before its turn doesn't.
- Room is first come, first served, up to each crew's quota. So one crew can fill a small server.
- A tile or a mosaic that can't be finished, as when a tile's file is lost, keeps the room that it's owed until
  it's deleted. If it no longer fits, as after a restart with less memory, all crews get 507 until there's more
  memory or it's deleted.
- On a full server, an upload that's wrong in its query, flight or place gets its 400, 404 or 422, and a
  different tile under a stored name its 409. A mosaic that's wrong gets its 400, 404 or 422 too. A wrong
  join code gets 403, and any other sign-up 507.
