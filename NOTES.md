# Notes

## Open questions

- Should a tile be deletable while a waiting mosaic has picked it? The ticket gives every deletion 204, but
  rule 12 has that mosaic finished from its tiles. So for now just those tiles get 409, as their flight does,
  until the mosaic is done or deleted. A 204 would mean keeping the tile's file and its room until then.

## Rules that must always hold

1. A nodata pixel in my tile, such as one that my marker stands for, never contributes to a result or a mosaic.
2. An output pixel is valid only when its valid neighbours' weight reaches the project's threshold.
3. A valid pixel is the weighted mean of its valid neighbours, so it is never below the smallest or
   above the largest of them.
4. A result's pixel whose source point is outside my tile is nodata.
5. Once my tile is accepted, it's kept as I sent it and gets its result, even if the server crashes,
   and however much any crew stores or sends afterwards, until my crew deletes it or its flight.
6. Only my crew's drones can upload for us, and only my crew can see or delete our tiles.
7. Other crews' large flights don't hold up my small one, however many of them there are. Nor do their
   many small tiles hold up my large one.
8. Crews that have tiles waiting get about equal shares of the work. A crew earns no more by having
   been idle, or by spreading its tiles over more flights or drones.
9. With a join code set, nobody becomes a crew without it.
10. However I cut a flight's picture into touching tiles, the mosaic has the same rectangle and, apart from
    rounding, the same pixels, even where other flights overlap it.
11. A mosaic's pixel is the mean of its tiles' valid samples, and never outside their range. Samples that
    miss the threshold don't add up to a valid one.
12. Once my mosaic is accepted, it's finished from just the tiles that were accepted by then, even if the
    server crashes. Its room is kept, and its flights and the tiles that it picked can't be deleted until
    it's done or deleted.
13. Only my crew can see or delete our mosaics.
14. A mosaic's work counts toward its crew's share. However large it is, it holds up other crews no longer
    than the largest tile would.
15. A mosaic that I ask for after deleting a tile has nothing of that tile in it.
16. Deleting a tile changes no other tile or its result, not even a later one under the same name.
17. When my drone gets 200 or 201 for a tile, the server has that tile, whole.

## Other rules

- A grid is an affine transform (any shift, scale, rotation or shear) of one set of map coordinates.
  A drone that works in degrees has to convert its transform to the project's units.
- A tile is one band of raw 32-bit floats. Each band of a colour picture is a tile of its own.
- `nodata` has to be finite, or `nan` with no sign. In a number such as `1e+38`, the plus is sent as `%2B` or
  left out. A repeat needs the same number, even where another would stand for the same pixels.
- Each project states its threshold, and there is no default.
- In a tile's own result, a neighbour past its edge is nodata. So a high threshold also trims up to half a
  pixel from each edge. A mosaic borrows that neighbour from the tiles that line up with it.
- No crew sees another's tiles, even on the same project. They share only the grid.
- A crew has one account, which can't be deleted. Changing the join code shuts out no crew that has joined.
- A project can't be changed or deleted, so all of its results line up.
- A tile can't be replaced in one step. Delete it, and send the corrected one under that name or another.
- A waiting mosaic keeps each tile that it counts in its `tiles`, even one outside its `window`. One that its
  `prefix` left out, or that came later, can be deleted.
- A tile that's deleted while a mosaic is being asked for is either left out of it, or kept with 409.
- A repeat that's still arriving when its tile is deleted is a new tile, and gets 201, or 507 on a full server.
  One that had all arrived counts as coming first, but gets 503 if the deleted tile's file is already gone.
- A repeat checks only the original's file. It gets 200 even if the tile's result is lost.
- A drone uploads only to flights that it started. A new key is a new drone, and starts a new flight.
- Revoking a drone keeps its flights, and refuses an upload that's under way.
- Every tile is reprojected in the background, however small its flight. One that fails, as on a full
  disk, stays `waiting` and is tried again for as long as it takes. Each try counts toward its crew's
  share, and a tile that's deleted before its turn doesn't.
- The rounded source point decides a weight that's just at the threshold: 0.8 reaches 0.8, but 0.9 misses 0.9.
- A tile that was accepted but can't fit, as after a restart with less memory, still counts. So all crews
  get 507 until there's more memory, or it's deleted. So does a mosaic, until it's deleted.
- Room is first come, first served, up to each crew's quota. So one crew can fill a small server, even with
  slow uploads that it never finishes.
- A tile whose file is lost keeps the room that it's owed until it's deleted. A mosaic that needs it
  keeps its own room, and that tile and its flight, until the mosaic is deleted.
- On a full server, an upload that's wrong in its query, flight or place gets its 400, 404 or 422, and a
  different tile under a stored name its 409. A mosaic that's wrong gets its 400, 404 or 422 too. A wrong
  join code gets 403, and any other sign-up 507.
- A source point on a tile's top or left edge is inside it, and one on its bottom or right edge isn't.
- A corner that's within a millionth of a pixel of a quarter counts as on it, so that rounding doesn't let a cut
  change a rectangle. A middle that's on an edge, or as close, is in the column or row after that edge.
- A stored tile or mosaic keeps the rectangle that it was given, even by an earlier release's rule.
- A tile that's smaller than a project's pixel still gets a result of at least one pixel, which may be
  nodata. Nothing is averaged beyond the four neighbours, however coarse the project's grid is.
- A tile more than 2^36 pixels from its project's corner is refused with 422. So is a nearer one that
  floats can't place to a fifth of a pixel, as when a grid's axes are nearly parallel, or the tile's pixels
  are so small that the corner is over 10^22 of them away.
- A mosaic's `window` may lie clear of its tiles, and is then all NaN. One whose `column` or `row` is past
  2^36 gets 422, as a tile there does.
- An empty `prefix` picks every tile, and letter case counts. A named flight with no picked tile still has
  to be on the same project, and can't be deleted while the mosaic waits.
- Mosaics' names needn't differ, and a mosaic counts toward the 100 GiB from its 201, at 4 bytes a pixel.
- Tiles that line up but leave a sliver between them have no sample for a point in it. Where they touch,
  rounding leaves no such sliver: the tile whose top or left edge it is takes the point.
- Deleting a mosaic breaks off a download of it that's under way.
