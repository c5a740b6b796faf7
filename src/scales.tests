// Scans that were made at different resolutions, as the family sees them.
import json
import keys
import server/scenarios { TestClient }
import ./family {
  at, detached, draw, faces_in, fits, photo_view, photos_of, post_merge, scaled, server_keys,
  shown_on, with_server,
}
import ./picnic { set_up_scans }
import ./rects { area_of }
import ./views { PhotoView }

with scenarios
with keys.Keys, keys.KeyChecks = server_keys()

// Bo's scan is twice as fine, and has boxes 3 and 4 around the same two faces.
fn set_up_finer_scan() -> TestClient {
  bo = set_up_scans(2000, 1600)
  _ = draw(bo, 2, (600, 400, 200, 240), "Rose")
  _ = draw(bo, 2, (1200, 440, 180, 220), "Walter")
  reply = post_merge([scaled(at(1, 0, 0), 2), at(2, 0, 0)])
  expect reply.int_at("photo_id") == 1 and fits(reply) == [(1, 0, 0, 2, 2), (2, 0, 0, 2, 2)]
  bo
}

test "faces meet across two resolutions, and their boxes keep their pixels" {
  with_server(() => {
    _ = set_up_finer_scan()
    expect faces_in(1) == ["1+3: Rose(Ann Bo)", "2+4: Walter(Ann Bo)"]
    expect photos_of("Rose", "Walter") == [(1, false)]

    PhotoView { scans, faces, .. } = photo_view(1)
    expect scans.map(scan => scan.scale) == [2, 1]
    expect faces.map(face => area_of(face.rect)) == [(600, 400, 200, 240), (1200, 440, 180, 220)]
    expect faces.flat_map(face => face.boxes.map(box => area_of(box.rect)))
      == [(300, 200, 100, 120), (600, 400, 200, 240), (600, 220, 90, 110), (1200, 440, 180, 220)]
  })
}

test "a face that's carried to a coarser scan is rounded outward" {
  with_server(() => {
    box = draw(set_up_finer_scan(), 2, (101, 51, 100, 101), "Iris")
    expect shown_on(1, box) == ((50, 25, 51, 51), true, false)
    expect shown_on(2, box) == ((101, 51, 100, 101), false, false)
  })
}

test "a scale that's left out is 1, even if the scan had another" {
  with_server(() => {
    _ = set_up_finer_scan()
    expect fits(post_merge([at(1, 0, 0), at(2, 0, 0)])) == [(1, 0, 0, 2, 0), (2, 0, 0, 2, 0)]
    expect photo_view(1).faces.size == 4 and photo_view(1).scans.map(scan => scan.scale) == [1, 1]
  })
}

test "a detached scan loses its scale" {
  with_server(() => {
    _ = set_up_finer_scan()
    apart = photo_view(detached(1))
    expect apart.scans[0].scale == 1 and area_of(apart.faces[0].rect) == (300, 200, 100, 120)
  })
}

test "a box reaches a scan if they share one pixel of the frame" {
  width = each(102, 101)
  with_server(() => {
    box = draw(set_up_scans(2000, 1600), 2, (0, 0, width, 50))
    expect post_merge([scaled(at(1, 0, 0), 2), at(2, -101, 0)]).status() == 200
    expect shown_on(1, box)
      == if width == 102 { some(((-51, 0, 52, 25), true, true)) } else { none }
  })
}

test "a bad scale is refused by its field" {
  with_server(() => {
    _ = set_up_scans(1000, 800)
    before = [photo_view(1), photo_view(2)]
    for scale in ["0", "1001", "1.5", "-1", "null", `"2"`] {
      reply = post_merge([at(1, 0, 0).put("scale", json.parse(scale).tree()), at(2, 0, 0)])
      expect reply.status() == 400 and reply.text_at("field") == "scans[0].scale"
      expect [photo_view(1), photo_view(2)] == before
    }
  })
}

test "a side may be scaled to 1,000,000 and no further" {
  (width, height) = each((2000, 1600), (1600, 2000))
  with_server(() => {
    _ = set_up_scans(width, height)
    expect post_merge([scaled(at(2, 0, 0), 500)]).status() == 200
    before = [photo_view(1), photo_view(2)]
    expect before[1].scans[0].scale == 500

    for reply in [
      post_merge([scaled(at(2, 0, 0), 501)]),
      post_merge([at(1, 5, 5), scaled(at(2, 0, 0), 501)]),
    ] {
      expect reply.status() == 400 and reply.text_at("code") == "too_large"
    }

    expect [photo_view(1), photo_view(2)] == before
  })
}
