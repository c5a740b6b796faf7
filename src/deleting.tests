// A cousin deletes a mistaken scan along with its boxes.
import keys
import tasks
import server/scenarios { Reply, TestClient }
import server/test_db
import ./family {
  area_json, at, detached, draw, enrolled, enter_scan, faces_in, name_body, organizer, photos_of,
  post_merge, run_sql, server_keys, stacked, vote_for, with_server,
}
import ./picnic { enter_picnic, rose_area }

with scenarios
with keys.Keys, keys.KeyChecks = server_keys()

fn delete_with_boxes(cousin: TestClient, scan: Int) -> Reply {
  cousin.delete("/scans/{scan}?with_boxes=true")
}

// Every saved scan, box and tag.
fn saved_rows() -> List<List<Text?>> {
  test_db.rows("""
    select scan::text from scan union all select box::text from box union all
    select tag::text from tag order by 1
    """)
}

fn expect_conflict(reply: Reply, code: Str) {
  expect reply.status() == 409 and reply.text_at("code") == code
}

test "a scan that's deleted with its boxes is in no list or search" {
  with_server(() => {
    ann = enrolled("Ann")
    scan = enter_picnic(ann)
    expect delete_with_boxes(ann, scan).status() == 204

    expect ann.get("/scans/{scan}").status() == 404 and ann.get("/photos/{scan}").status() == 404
    expect ann.put("/boxes/1/vote", name_body("Rose")).status() == 404
    expect delete_with_boxes(ann, scan).status() == 404
    for list in ["/scans", "/photos", "/people", "/together?first=Rose&second=Walter"] {
      expect ann.get(list).int_at("items.size") == 0
    }
  })
}

test "another cousin's stray box goes with the scan" {
  with_server(() => {
    (ann, bo) = (enrolled("Ann"), enrolled("Bo"))
    scan = enter_picnic(ann)
    stray = draw(bo, scan, (50, 50, 40, 40))
    expect ann.delete("/boxes/{stray}").status() == 403
    expect delete_with_boxes(ann, scan).status() == 204
    expect bo.delete("/boxes/{stray}").status() == 404
  })
}

test "deleting a scan that was entered twice leaves the first as it was" {
  with_server(() => {
    ann = enrolled("Ann")
    first = enter_picnic(ann)
    (before, rows) = (ann.get("/photos/{first}").body, saved_rows())
    second = enter_picnic(ann)
    expect photos_of("Rose", "Walter") == [(first, false), (second, false)]

    expect delete_with_boxes(ann, second).status() == 204
    expect photos_of("Rose", "Walter") == [(first, false)]
    expect ann.get("/photos/{first}").body == before and saved_rows() == rows
    expect ann.get("/people").json_at("items") == `[{"name":"Rose"},{"name":"Walter"}]`
  })
}

test "a deletion that's refused changes nothing" {
  with_server(() => {
    (ann, bo) = (enrolled("Ann"), enrolled("Bo"))
    scan = enter_picnic(ann)
    (before, rows) = (ann.get("/scans/{scan}").body, saved_rows())
    for (cousin, query, status) in [
      (ann, "", 409),
      (ann, "?with_boxes=false", 409),
      (ann, "?with_boxes=maybe", 400),
      (bo, "?with_boxes=true", 403),
      (organizer(), "?with_boxes=true", 403),
    ] {
      reply = cousin.delete("/scans/{scan}{query}")
      expect reply.status() == status
      if status == 409 { expect reply.text_at("code") == "has_boxes" }
      expect ann.get("/scans/{scan}").body == before and saved_rows() == rows
    }
  })
}

test "with_boxes is exactly true or false, even for an empty scan" {
  with_server(() => {
    ann = enrolled("Ann")
    scan = enter_scan(ann)
    for value in [
      "", "1", "0", "on", "off", "yes", "TRUE", "True", "true%20", "null", "false&with_boxes=true",
    ] {
      reply = ann.delete("/scans/{scan}?with_boxes={value}")
      expect reply.status() == 400 and reply.text_at("field") == "with_boxes"
    }

    expect ann.delete("/scans/{scan}?with_boxes").status() == 400
    expect ann.delete("/scans/{scan}?with_boxes=false").status() == 204
  })
}

test "with_boxes is checked before the scan is looked for" {
  with_server(() => {
    ann = enrolled("Ann")
    expect ann.delete("/scans/99?with_boxes=maybe").status() == 400
    expect delete_with_boxes(ann, 99).status() == 404
  })
}

test "a merged scan has to be detached first, and the other keeps its box and its vote" {
  with_server(() => {
    (ann, bo) = (enrolled("Ann"), enrolled("Bo"))
    (hers, his) = (enter_picnic(ann), enter_scan(bo, 1000, 800))
    lily = draw(bo, his, rose_area, "Lily")
    photo = stacked([hers, his])
    rows = saved_rows()
    expect_conflict(delete_with_boxes(ann, hers), "merged")
    expect saved_rows() == rows

    _ = detached(hers)
    expect delete_with_boxes(ann, hers).status() == 204

    // His photo still has the id that began as hers.
    expect faces_in(photo) == ["{lily}: Lily(Bo)"]
    shown = bo.get("/scans/{his}")
    expect shown.int_at("faces.size") == 1 and shown.int_at("faces.0.box_id") == lily
    expect shown.json_at("faces.0.names")
      == `[{"name":"Lily","votes":1,"voters":["Bo"],"earlier":[]}]`
    expect shown.json_at("faces.0.disputed") == "false"
  })
}

test "an empty scan is deleted either way, and a full one in one go" {
  with_server(() => {
    ann = enrolled("Ann")
    scan = enter_picnic(ann)
    (one, other) = (enter_scan(ann), enter_scan(ann))
    expect delete_with_boxes(ann, one).status() == 204
    expect ann.delete("/scans/{other}").status() == 204

    run_sql("""
      with boxes as (
        insert into box (scan_id, cousin_id, x, y, width, height)
        select {scan}, 2, 0, 0, 5, 5 from generate_series(1, 1998) returning id
      )
      insert into tag (box_id, cousin_id, name, name_key) select id, 2, id, id from boxes
      """)
    expect delete_with_boxes(ann, scan).status() == 204
    expect ann.get("/scans").int_at("items.size") == 0 and saved_rows().is_empty()
  })
}

test "deleting a scan never takes another cousin's name with it" {
  with_server(() => {
    (ann, bo) = (enrolled("Ann"), enrolled("Bo"))
    scan = enter_picnic(ann)

    // It makes no difference who drew the box, who named it, or whether they agree with Ann.
    box = if each(true, false) { 1 } else { draw(bo, scan, (50, 50, 40, 40)) }
    for (namer, name) in [(bo, "Lily"), (bo, "Rose"), (organizer(), "Iris")] {
      vote_for(namer, box, name)
      rows = saved_rows()
      expect_conflict(delete_with_boxes(ann, scan), "named_by_others")
      expect_conflict(ann.delete("/scans/{scan}"), "has_boxes")
      expect saved_rows() == rows
      expect namer.delete("/boxes/{box}/vote").status() == 204
    }

    // Her own name is hers to take back, even on his box.
    vote_for(ann, box, "Iris")
    expect delete_with_boxes(ann, scan).status() == 204 and saved_rows().is_empty()
  })
}

test "the refusal for another cousin's name says whether a box or a scan was to go" {
  with_server(() => {
    (ann, bo) = (enrolled("Ann"), enrolled("Bo"))
    scan = enter_picnic(ann)
    vote_for(bo, 1, "Lily")
    expect ann.delete("/boxes/1").text_at("error") == "another cousin has named that box"
    expect delete_with_boxes(ann, scan).text_at("error")
      == "another cousin has named a box on that scan"
  })
}

// Ann deletes her scan while another request is made, in many orders. Returns her reply first.
fn delete_during(ann: TestClient, scan: Int, other: fn() -> Reply) -> List<Reply> {
  delay = Duration.from_ms(each(0, 2, 100))
  simulate(only: [], () => tasks.map_index(2, i => {
    if i == 1 { return other() }
    scenarios.wait(delay)
    delete_with_boxes(ann, scan)
  }))
}

test "if a scan is deleted as another cousin names a box, only one of those succeeds" {
  set_time_limit(5m)
  with_server(() => {
    (ann, bo) = (enrolled("Ann"), enrolled("Bo"))
    scan = enter_picnic(ann)
    replies = delete_during(ann, scan, () => bo.put("/boxes/1/vote", name_body("Lily")))
    if replies[0].status() == 204 {
      expect replies[1].status() == 404 and saved_rows().is_empty()
    } else {
      expect_conflict(replies[0], "named_by_others")
      expect replies[1].status() == 204
      expect faces_in(scan) == ["1: Lily(Bo) Rose(Ann) disputed", "2: Walter(Ann)"]
    }
  })
}

test "a box that's drawn as its scan is deleted is either refused or goes too" {
  set_time_limit(5m)
  with_server(() => {
    (ann, bo) = (enrolled("Ann"), enrolled("Bo"))
    scan = enter_picnic(ann)
    body = area_json((50, 50, 40, 40))
    replies = delete_during(ann, scan, () => bo.post("/scans/{scan}/boxes", body))
    expect replies[0].status() == 204 and replies[1].status() is 201 | 404
    expect saved_rows().is_empty()
  })
}

test "if a scan is deleted and merged at once, only one of those succeeds" {
  set_time_limit(5m)
  with_server(() => {
    (ann, bo) = (enrolled("Ann"), enrolled("Bo"))
    his = enter_picnic(bo)
    rows = saved_rows()
    hers = enter_picnic(ann)
    layout = [at(his, 5, 5), at(hers, 5, 5)]
    replies = delete_during(ann, hers, () => post_merge(layout))
    if replies[0].status() == 204 {
      expect replies[1].status() == 404 and saved_rows() == rows
    } else {
      expect_conflict(replies[0], "merged")
      expect replies[1].status() == 200
      expect faces_in(his) == ["1+3: Rose(Ann Bo)", "2+4: Walter(Ann Bo)"]
    }
  })
}

test "whatever fails during a deletion, the scan and its boxes go together or not at all" {
  set_time_limit(5m)
  with_server(() => {
    (ann, bo) = (enrolled("Ann"), enrolled("Bo"))
    _ = enter_picnic(bo)
    without = saved_rows()
    scan = enter_picnic(ann)
    _ = draw(bo, scan, (50, 50, 40, 40))
    whole = saved_rows()

    reply = simulate(() => delete_with_boxes(ann, scan))
    expect scenarios.becomes_true(5m, () => ann.get("/scans").end is :status(200))
    rows = saved_rows()
    expect rows == without or (rows == whole and reply.end is not :status(204))
  })
}
