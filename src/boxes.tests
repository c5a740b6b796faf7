import keys
import server/scenarios
import ./family { area_json, draw, enrolled, enter_scan, run_sql, server_keys, with_server }

with scenarios
with keys.Keys, keys.KeyChecks = server_keys()

test "boxes on one scan are separate faces, even if they coincide" {
  with_server(() => {
    (ann, bo) = (enrolled("Ann"), enrolled("Bo"))
    scan = enter_scan(ann)
    for cousin in [ann, bo] { _ = draw(cousin, scan, (10, 20, 30, 40)) }

    photo = ann.get("/photos/{scan}")
    expect photo.int_at("faces.size") == 2
    expect photo.json_at("faces.1.boxes")
      == `[{"id":2,"scan_id":1,"rect":{"x":10,"y":20,"width":30,"height":40}}]`
    expect ann.get("/photos/99").status() == 404
  })
}

test "a box has to be inside a scan" {
  with_server(() => {
    ann = enrolled("Ann")
    scan = enter_scan(ann, 100, 60)
    expect ann.post("/scans/{scan}/boxes", area_json((0, 0, 100, 60))).status() == 201
    expect ann.post("/scans/99/boxes", area_json((0, 0, 5, 5))).status() == 404

    for area in [
      (1, 0, 100, 60),
      (0, 1, 100, 60),
      (-1, 0, 5, 5),
      (0, 0, 0, 5),
      (Int.max_value(), 0, 5, 5),
    ] {
      expect ann.post("/scans/{scan}/boxes", area_json(area)).status() == 400
    }
  })
}

test "a photo may have 2,000 boxes" {
  with_server(() => {
    ann = enrolled("Ann")
    (scan, other) = (enter_scan(ann), enter_scan(ann))
    run_sql("""
      insert into box (scan_id, cousin_id, x, y, width, height)
      select {scan}, 2, 0, 0, 5, 5 from generate_series(1, 1999)
      """)

    body = area_json((0, 0, 5, 5))
    expect ann.post("/scans/{scan}/boxes", body).status() == 201
    expect ann.post("/scans/{scan}/boxes", body).text_at("code") == "over_quota"
    expect ann.post("/scans/{other}/boxes", body).status() == 201
  })
}
