import keys
import server/scenarios
import ./family {
  area_json, at, detached, draw, enrolled, enter_scan, merged, run_sql, scan_body, server_keys,
  stacked, with_server,
}
import ./picnic { enter_picnic }

with scenarios
with keys.Keys, KeyChecks = server_keys()

test "each new scan is a photo of its own, which the whole family sees" {
  with_server(() => {
    (ann, bo) = (enrolled("Ann"), enrolled("Bo"))
    expect ann.post("/scans", `{"title":"Picnic","width":1000,"height":800}`).status() == 201
    _ = enter_scan(bo)

    listed = bo.get("/scans")
    expect listed.json_at("items.0")
      == `{"id":1,"photo_id":1,"cousin_id":2,"title":"Picnic","width":1000,"height":800}`
    expect listed.int_at("items.1.photo_id") == 2
  })
}

test "a scan's sides are from 1 to 1,000,000 pixels" {
  with_server(() => {
    ann = enrolled("Ann")
    expect ann.post("/scans", scan_body(1, 1_000_000)).status() == 201
    for (width, height) in [(0, 5), (5, -1), (1_000_001, 5)] {
      expect ann.post("/scans", scan_body(width, height)).status() == 400
    }
  })
}

test "a title with a NUL is refused by name" {
  with_server(() => {
    ann = enrolled("Ann")
    reply = ann.post("/scans", `{"width":1,"height":1,"title":"a\u0000b"}`)
    expect reply.status() == 400 and reply.text_at("field") == "title"
    expect ann.get("/scans").int_at("items.size") == 0
  })
}

test "a retry doesn't enter a scan twice, even if a reply is lost" {
  with_server(() => {
    ann = enrolled("Ann").with_header("idempotency-key", "k")
    _ = simulate(only: [:lost_reply], () => ann.post("/scans", scan_body(10, 10)))
    expect ann.post("/scans", scan_body(10, 10)).status() == 201
    expect ann.get("/scans").int_at("items.size") == 1
  })
}

test "a cousin may enter 20,000 scans" {
  with_server(() => {
    (ann, bo) = (enrolled("Ann"), enrolled("Bo"))
    run_sql("""
      insert into scan (cousin_id, title, width, height)
      select 2, '', 10, 10 from generate_series(1, 19999)
      """)
    expect ann.post("/scans", scan_body(10, 10)).status() == 201
    expect ann.post("/scans", scan_body(10, 10)).text_at("code") == "over_quota"
    expect bo.post("/scans", scan_body(10, 10)).status() == 201
  })
}

test "names are carried to a sideways crop, in its own pixels" {
  with_server(() => {
    (ann, bo) = (enrolled("Ann"), enrolled("Bo"))
    (whole, crop) = (enter_picnic(ann), enter_scan(bo, 400, 600))
    _ = draw(ann, whole, (151, 100, 50, 40), "Iris")  // One column of this is in the crop,
    _ = draw(ann, whole, (150, 300, 50, 40), "Otto")  // and none of this.
    _ = draw(bo, crop, (121, 112, 110, 90))
    _ = merged([at(whole, 0, 0), at(crop, 200, 100, turns: 1)])

    shown = json.decode<ScanView>(bo.get("/scans/{crop}").body).faces
    expect shown.map(face => face.names[0].name) == ["Rose", "Walter", "Iris"]
    expect shown.map(face => json.encode(face.rect)) == [
      area_json((100, 400, 120, 100)),
      area_json((121, 112, 110, 90)),
      area_json((0, 599, 40, 50)),
    ]
    expect shown.map(face => (face.box_id, face.carried, face.cut_off))
      == [(1, true, false), (5, false, false), (3, true, true)]

    expect bo.get("/scans/{whole}").int_at("faces.size") == 4
    expect bo.get("/scans/99").status() == 404
  })
}

test "a cousin can delete their own scan once it's empty and unmerged" {
  with_server(() => {
    (ann, bo) = (enrolled("Ann"), enrolled("Bo"))
    scan = enter_scan(ann)
    box = draw(bo, scan, (0, 0, 5, 5))
    _ = stacked([scan, enter_scan(bo)])
    expect bo.delete("/scans/{scan}").status() == 403
    expect ann.delete("/scans/{scan}").text_at("code") == "merged"

    _ = detached(scan)
    expect ann.delete("/scans/{scan}").text_at("code") == "has_boxes"

    expect bo.delete("/boxes/{box}").status() == 204
    expect ann.delete("/scans/{scan}").status() == 204
    expect ann.get("/scans/{scan}").status() == 404
  })
}
