import keys
import tasks
import server/scenarios
import ./family {
  area_json, draw, enrolled, enter_scan, faces_in, faces_on, name_body, organizer, run_sql,
  server_keys, stacked, vote_for, with_server,
}

with scenarios
with keys.Keys, keys.KeyChecks = server_keys()

test "boxes on one scan are separate faces, even if they coincide" {
  with_server(() => {
    (ann, bo) = (enrolled("Ann"), enrolled("Bo"))
    scan = enter_scan(ann)
    for cousin in [ann, bo] { _ = draw(cousin, scan, (10, 20, 30, 40)) }

    photo = ann.get("/photos/{scan}")
    expect photo.int_at("faces.size") == 2
    expect photo.json_at("faces.1.boxes")
      == `[{"id":2,"scan_id":1,"rect":{"x":10,"y":20,"width":30,"height":40}}]`
    expect ann.get("/photos/99").status() == 404
  })
}

test "a box has to be inside a scan" {
  with_server(() => {
    ann = enrolled("Ann")
    scan = enter_scan(ann, 100, 60)
    expect ann.post("/scans/{scan}/boxes", area_json((0, 0, 100, 60))).status() == 201
    expect ann.post("/scans/99/boxes", area_json((0, 0, 5, 5))).status() == 404

    for area in [
      (1, 0, 100, 60),
      (0, 1, 100, 60),
      (-1, 0, 5, 5),
      (0, 0, 0, 5),
      (Int.max_value(), 0, 5, 5),
    ] {
      expect ann.post("/scans/{scan}/boxes", area_json(area)).status() == 400
    }
  })
}

test "a box that's sent again is added once for each idempotency key" {
  with_server(() => {
    ann = enrolled("Ann")
    scan = enter_scan(ann)
    body = `{"x":300,"y":200,"width":100,"height":120,"name":"Rose"}`
    replies = ["one", "one", "another"].map(key => {
      ann.with_header("idempotency-key", key).post("/scans/{scan}/boxes", body)
    })

    expect replies.map(reply => (reply.status(), reply.int_at("id")))
      == [(201, 1), (201, 1), (201, 2)]
    expect faces_on(scan) == ["1: Rose(Ann)", "2: Rose(Ann)"]
  })
}

test "a photo may have 2,000 boxes" {
  with_server(() => {
    ann = enrolled("Ann")
    (scan, other) = (enter_scan(ann), enter_scan(ann))
    run_sql("""
      insert into box (scan_id, cousin_id, x, y, width, height)
      select {scan}, 2, 0, 0, 5, 5 from generate_series(1, 1999)
      """)

    body = area_json((0, 0, 5, 5))
    expect ann.post("/scans/{scan}/boxes", body).status() == 201
    expect ann.post("/scans/{scan}/boxes", body).text_at("code") == "over_quota"
    expect ann.post("/scans/{other}/boxes", body).status() == 201
  })
}

test "a cousin has one vote on a face, which only they can change or withdraw" {
  with_server(() => {
    (ann, bo, cy) = (enrolled("Ann"), enrolled("Bo"), enrolled("Cy"))
    box = draw(ann, enter_scan(ann), (0, 0, 50, 50), "Lily")
    vote_for(bo, box, " Aunt  Rose")
    for _ in 0..2 { vote_for(cy, box, "aunt rose") }
    expect faces_in(1) == ["1: Aunt Rose(Bo Cy) Lily(Ann) disputed"]

    vote_for(bo, box, "Iris")
    expect cy.delete("/boxes/{box}/vote").status() == 204
    expect faces_in(1) == ["1: Iris(Bo) Lily(Ann) disputed"]

    vote_for(ann, box, "Iris")
    expect faces_in(1) == ["1: Iris(Ann Bo)"]
    expect ann.put("/boxes/{box}/vote", name_body("")).status() == 400
    expect ann.put("/boxes/99/vote", name_body("Iris")).status() == 404
  })
}

test "votes that arrive at once still count once for each cousin" {
  with_server(() => {
    cousins = [enrolled("Ann"), enrolled("Bo")]
    box = draw(cousins[0], enter_scan(cousins[0]), (0, 0, 50, 50))
    _ = tasks.map_index(4, i => vote_for(cousins[i % 2], box, "Rose"))
    expect faces_in(1) == ["1: Rose(Ann Bo)"]
  })
}

test "a photo may have 20,000 name tags, and a vote can still be changed then" {
  with_server(() => {
    (ann, bo) = (enrolled("Ann"), enrolled("Bo"))
    box = draw(ann, enter_scan(ann), (0, 0, 5, 5))
    run_sql("insert into cousin (name, name_key) select n, n from generate_series(1, 19999) n")
    run_sql("""
      insert into tag (box_id, cousin_id, name, name_key)
      select {box}, id, 'Rose', 'rose' from cousin where id > 3
      """)

    vote_for(ann, box, "Lily")
    expect bo.put("/boxes/{box}/vote", name_body("Iris")).text_at("code") == "over_quota"
    vote_for(ann, box, "Iris")
  })
}

test "deleting a box never takes another cousin's name with it" {
  with_server(() => {
    (ann, bo) = (enrolled("Ann"), enrolled("Bo"))
    box = draw(ann, enter_scan(ann), (0, 0, 50, 50), "Rose")
    vote_for(bo, box, "Lily")
    for other in [bo, organizer()] { expect other.delete("/boxes/{box}").status() == 403 }
    expect ann.delete("/boxes/{box}").text_at("code") == "named_by_others"
    expect faces_in(1) == ["1: Lily(Bo) Rose(Ann) disputed"]

    expect bo.delete("/boxes/{box}/vote").status() == 204
    expect ann.delete("/boxes/{box}").status() == 204
    expect faces_in(1).is_empty() and ann.delete("/boxes/{box}").status() == 404
  })
}

test "if a box is named and deleted at once, only one of those succeeds" {
  with_server(() => {
    (ann, bo) = (enrolled("Ann"), enrolled("Bo"))
    box = draw(ann, enter_scan(ann), (0, 0, 50, 50))
    delay = Duration.from_ms(each(0, 1, 2, 5, 100))
    statuses = tasks.map_index(2, i => {
      if i == 0 {
        scenarios.wait(delay)
        return ann.delete("/boxes/{box}").status()
      }

      bo.put("/boxes/{box}/vote", name_body("Lily")).status()
    })

    if statuses[0] == 204 {
      expect statuses[1] == 404 and faces_in(1).is_empty()
    } else {
      expect statuses == [409, 204] and faces_in(1) == ["1: Lily(Bo)"]
    }
  })
}

// These write different rows, so no unique index keeps them apart.
test "a cousin who votes on two boxes of a face at once is left with one name" {
  set_time_limit(2m)
  with_server(() => {
    ann = enrolled("Ann")
    scans = [enter_scan(ann), enter_scan(ann)]
    boxes = scans.map(scan => draw(ann, scan, (0, 0, 50, 50)))
    photo = stacked(scans)
    names = ["Rose", "Lily"]
    _ = simulate(only: [], () => tasks.map_index(2, i => vote_for(ann, boxes[i], names[i])))
    expect faces_in(photo) == ["1+2: Rose(Ann)"] or faces_in(photo) == ["1+2: Lily(Ann)"]
  })
}
