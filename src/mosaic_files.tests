import server/scenarios { set_disk_fault }
import ./helpers { post_mosaic, start_survey, with_server }

with scenarios

test "a turned mosaic of one band says where it is, and has no tile that came after it" {
  with_server(() => {
    ann = start_survey("ann").on_grid(threshold: "1", "100,3,4,200,4,-3")
    empty = ann.next_flight()
    layout = "width=2&height=1&transform=106,3,4,208,4,-3"
    expect ann.upload("red-1", layout, [1.0, 2.0]).status() == 201
    expect ann.upload("green-1", layout, [7.0, 8.0]).status() == 201

    // These keep the crew busy, so that the mosaic is still waiting when the later tiles come.
    set_disk_fault(:slow(100ms))
    ann.next_flight().upload_backlog(10)
    reply = post_mosaic(ann.crew, [ann.id(), empty.id()], `,"prefix":"red"`)
    expect reply.int_at("tiles") == 1 and reply.json_at("transform") == "[106,3,4,208,4,-3]"
    for late in [ann, empty] {
      expect late.upload("red-0", layout, [5.0, 6.0]).status() == 201
    }

    early = ann.crew.get("/mosaics/{reply.text_at("id")}/geotiff")
    expect early.status() == 409 and early.text_at("error") == "not_ready"

    file = ann.geotiff_of(reply)
    expect geotiff.read_pixels(file) == [1.0, 2.0]
    expect geotiff.locate(file, 0.0, 0.0) == (106.0, 208.0)
    expect geotiff.locate(file, 2.0, 1.0) == (116.0, 213.0)
  })
}

test "only its crew can download a mosaic" {
  with_server(() => {
    (ann, bo) = (start_survey("ann"), start_survey("bo"))
    expect ann.upload("t1").status() == 201
    path = "{ann.wait_for(ann.post_mosaic())}/geotiff"
    expect ann.crew.get(path).header("content-type") == "image/tiff"
    expect bo.crew.get(path).status() == 404 and ann.drone.get(path).status() == 401
  })
}

// The tile's pixels are numbered. It lies across a corner of four cells, or a join of two in one
// row.
test "a mosaic of several cells is whole, from a narrow tile or a wide one" {
  set_time_limit(120s)
  (width, height, left, top, across, down) = each(
    (2100, 520, 2040, 505, 20, 10),
    (2100, 520, -9000, 511, 12_000, 2),
    (1_100_000, 1, 1_048_570, 0, 20, 1),
  )
  with_server(() => {
    ann = start_survey("ann")
    layout = "width={across}&height={down}&transform={100 + left},1,0,{200 - top},0,-1"
    expect ann.upload("t1", layout, List.filled_by(across * down, i => F32(i))).status() == 201
    expect ann.pixels_of(ann.post_mosaic(",\"window\":[0,0,{width},{height}]"))
      == List.filled_by(width * height, i => {
        (x, y) = (i % width - left, i / width - top)
        if 0 <= x < across and 0 <= y < down { some(F32(y * across + x)) } else { none }
      })
  })
}
