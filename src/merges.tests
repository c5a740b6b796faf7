import json
import keys
import tasks
import server/scenarios { TestClient }
import ./family {
  area_json, at, detached, draw, enrolled, enter_scan, faces_in, merge_body, merged, organizer,
  post_detach, post_merge, run_sql, server_keys, stacked, vote_for, with_server,
}
import ./picnic { enter_picnic }

with scenarios
with keys.Keys, keys.KeyChecks = server_keys()

// Enters a scan with one face, which is always in the same place. Returns the scan's id.
fn portrait(cousin: TestClient, name: Str) -> Int {
  scan = enter_scan(cousin)
  _ = draw(cousin, scan, (100, 100, 50, 50), name)
  scan
}

fn merge_status(scans: [json.Writer]) -> Int { post_merge(scans).status() }

test "a sideways crop's names join the whole print's, and its boxes keep their pixels" {
  with_server(() => {
    (ann, bo) = (enrolled("Ann"), enrolled("Bo"))
    (whole, crop) = (enter_picnic(ann), enter_scan(bo, 400, 600))
    _ = draw(bo, crop, (102, 395, 120, 100), "Lily")
    _ = draw(bo, crop, (120, 110, 110, 90), "Walter")

    photo = merged([at(whole, 0, 0), at(crop, 200, 100, turns: 1)])
    expect faces_in(photo) == ["1+3: Lily(Bo) Rose(Ann) disputed", "2+4: Walter(Ann Bo)"]
    expect bo.get("/photos/{photo}").json_at("faces.0.boxes.1.rect")
      == area_json((102, 395, 120, 100))
    expect bo.get("/photos/{crop}").status() == 404

    // The wrong turn parts the faces, and the right one joins them again.
    expect faces_in(merged([at(whole, 0, 0), at(crop, 200, 100, turns: 2)])).size == 4
    expect faces_in(merged([at(whole, -7, -9), at(crop, 193, 91, turns: 1)])).size == 2
  })
}

test "a merge's reply says how well each scan fits, in the request's order" {
  with_server(() => {
    ann = enrolled("Ann")
    scans = [portrait(ann, "Rose"), portrait(ann, "Rose"), enter_scan(ann)]
    _ = draw(ann, scans[0], (500, 100, 50, 50))
    expect post_merge([at(3, 7, 8), at(1, 0, 0), at(2, -1, 2)]).body
      == `{"photo_id":1,"scans":[{"id":3,"x":7,"y":8,"boxes":0,"combined":0},`
        + `{"id":1,"x":0,"y":0,"boxes":2,"combined":1},{"id":2,"x":-1,"y":2,"boxes":1,"combined":1}]}`
  })
}

test "a cousin who named two merged boxes has one vote, and both names stay until they choose" {
  with_server(() => {
    ann = enrolled("Ann")
    photo = stacked([portrait(ann, "Rose"), portrait(ann, "Rose"), portrait(ann, "Lily")])
    expect faces_in(photo) == ["1+2+3: Lily(Ann) Rose(~Ann) disputed"]

    vote_for(ann, 1, "Rose")
    expect faces_in(photo) == ["1+2+3: Rose(Ann)"]
    expect ann.delete("/boxes/3/vote").status() == 204
    expect faces_in(photo) == ["1+2+3:"]
  })
}

test "a box that's drawn after a merge joins its face" {
  with_server(() => {
    (ann, bo) = (enrolled("Ann"), enrolled("Bo"))
    photo = stacked([portrait(ann, "Rose"), enter_scan(bo)])
    _ = draw(bo, 2, (101, 99, 50, 50), "Lily")
    expect faces_in(photo) == ["1+2: Lily(Bo) Rose(Ann) disputed"]
  })
}

test "a detached scan takes its own boxes and names with it" {
  with_server(() => {
    (ann, bo) = (enrolled("Ann"), enrolled("Bo"))
    photo = stacked([portrait(ann, "Rose"), portrait(bo, "Lily")])
    expect post_detach(ann, 1).status() == 403

    apart = detached(1)
    expect faces_in(apart) == ["1: Rose(Ann)"] and faces_in(photo) == ["2: Lily(Bo)"]
    expect post_detach(organizer(), 1).text_at("code") == "not_merged"
  })
}

test "a merge that's refused changes nothing" {
  with_server(() => {
    ann = enrolled("Ann")
    for name in ["Rose", "Lily", "Iris"] { _ = portrait(ann, name) }
    _ = stacked([1, 2])
    before = ann.get("/photos/1").body

    expect ann.post("/merges", merge_body([at(3, 0, 0, turns: 1)])).status() == 403
    expect merge_status([at(1, 0, 0, turns: 1), at(3, 0, 0)]) == 409
    expect merge_status([at(1, 0, 0, turns: 1), at(2, 0, 0), at(99, 0, 0)]) == 404
    expect merge_status([at(1, 0, 0, turns: 1), at(2, 0, 0), at(2, 0, 0)]) == 400
    expect merge_status([at(3, 0, 0, turns: 4)]) == 400
      and merge_status([at(3, 1_000_001, 0)]) == 400
    expect merge_status([]) == 400

    run_sql("""
      insert into box (scan_id, cousin_id, x, y, width, height)
      select 3, 2, 0, 0, 5, 5 from generate_series(1, 1998)
      """)
    expect merge_status([at(1, 0, 0, turns: 1), at(2, 0, 0), at(3, 0, 0)]) == 409
    expect ann.get("/photos/1").body == before
  })
}

test "a refusal says why by its status and its code" {
  with_server(() => {
    ann = enrolled("Ann")
    for _ in 0..3 { _ = enter_scan(ann) }
    _ = stacked([1, 2])
    for (reply, status, code) in [
      (post_merge([at(1, 0, 0), at(3, 0, 0)]), 409, "scan_left_out"),
      (post_merge([at(3, 0, 0), at(3, 0, 0)]), 400, "scan_repeated"),
      (ann.post("/scans/1/boxes", area_json((901, 0, 100, 100))), 400, "outside_scan"),
    ] {
      expect reply.status() == status and reply.text_at("code") == code
    }
  })
}

test "a merge may list 50 scans, and no more" {
  with_server(() => {
    ann = enrolled("Ann")
    layout = List.filled_by(51, _ => at(enter_scan(ann), 0, 0))
    refusal = post_merge(layout)
    expect refusal.status() == 400 and refusal.text_at("field") == "scans"
    expect ann.get("/photos").json_at("items.0") == `{"id":1,"scan_ids":[1]}`

    reply = post_merge(layout[..50])
    expect reply.status() == 200 and reply.int_at("scans.size") == 50
  })
}

test "of two merges that want the same scan at once, only one gets it" {
  with_server(() => {
    ann = enrolled("Ann")
    for _ in 0..3 { _ = enter_scan(ann) }
    statuses = tasks.map_index(2, i => merge_status([at(3, 0, 0), at(i + 1, 0, 0)]))
    expect statuses.has(200) and statuses.has(409)
  })
}

test "a vote that arrives during a merge is kept" {
  with_server(() => {
    (ann, bo) = (enrolled("Ann"), enrolled("Bo"))
    scans = [portrait(ann, "Rose"), portrait(ann, "Rose")]
    _ = tasks.map_index(2, i => if i == 0 { _ = stacked(scans) } else { vote_for(bo, 2, "Lily") })
    expect faces_in(1) == ["1+2: Lily(Bo) Rose(Ann) disputed"]
  })
}

test "whatever fails during a merge, it's made whole or not at all" {
  set_time_limit(5m)
  with_server(() => {
    (ann, bo) = (enrolled("Ann"), enrolled("Bo"))
    layout = [at(portrait(ann, "Rose"), 5, 5), at(portrait(bo, "Lily"), 5, 5)]
    reply = simulate(() => post_merge(layout))

    expect scenarios.becomes_true(5m, () => ann.get("/photos/1").end is :status(200))
    if reply.end is :status(200) or ann.get("/photos/1").int_at("scans.0.x") == 5 {
      expect faces_in(1) == ["1+2: Lily(Bo) Rose(Ann) disputed"]
    } else {
      expect faces_in(1) == ["1: Rose(Ann)"] and faces_in(2) == ["2: Lily(Bo)"]
    }
  })
}
