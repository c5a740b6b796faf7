import json
import keys
import server/scenarios { TestClient }
import ./family {
  draw, enrolled, enter_scan, organizer, photos_of, run_sql, server_keys, stacked, vote_for,
  with_server,
}

with scenarios
with keys.Keys, keys.KeyChecks = server_keys()

// Enters a scan of people in a row, with no box where a name is empty. Returns the scan's id.
fn row_of(cousin: TestClient, people: [Str]) -> Int {
  scan = enter_scan(cousin)
  for at, name in people {
    if name != "" { _ = draw(cousin, scan, (at * 100, 0, 50, 50), name) }
  }

  scan
}

test "people who were named on different crops are together once those are merged" {
  with_server(() => {
    (ann, bo) = (enrolled("Ann"), enrolled("Bo"))
    scans = [row_of(ann, ["Zoë", ""]), row_of(bo, ["", "Uncle Walter"])]
    expect photos_of("Zoë", "Uncle Walter").is_empty()
    photo = stacked(scans)
    expect photos_of("uncle  walter", "ZOË") == [(photo, false)]
  })
}

test "a photo is listed under a minority's name too, and marked until they agree" {
  with_server(() => {
    (ann, bo, cy) = (enrolled("Ann"), enrolled("Bo"), enrolled("Cy"))
    photo = row_of(ann, ["Rose", "Walter", "Otto"])
    vote_for(bo, 1, "Rose")
    vote_for(cy, 1, "Lily")
    for name in ["Rose", "Lily"] { expect photos_of(name, "Walter") == [(photo, true)] }
    expect photos_of("Walter", "Otto") == [(photo, false)]
    expect photos_of("Rose", "Lily").is_empty()

    shown = ann.get("/together?first=Lily&second=Otto")
    expect shown.int_at("items.0.faces.size") == 2
    expect shown.text_at("items.0.faces.0.names.0.name") == "Rose"

    vote_for(cy, 1, "Rose")
    expect photos_of("Rose", "Walter") == [(photo, false)]
      and photos_of("Lily", "Walter").is_empty()
  })
}

test "pages are full, even among photos that have both names on one face" {
  with_server(() => {
    (ann, bo) = (enrolled("Ann"), enrolled("Bo"))
    var expected = List<(Int, Bool)>()
    for _ in 0..3 {
      _ = stacked([row_of(ann, ["Rose"]), row_of(bo, ["Lily"])])
      expected.push((row_of(ann, ["Rose", "Lily"]), false))
    }

    for limit in 1..=4 { expect photos_of("Rose", "Lily", limit) == expected }
  })
}

test "a search takes two different names" {
  with_server(() => {
    ann = enrolled("Ann")
    for query in ["first=Rose", "first=Rose&second=ROSE", "first=Rose&second=%20"] {
      expect ann.get("/together?{query}").status() == 400
    }
  })
}

test "a search refuses an `after` that no page could have given" {
  with_server(() => {
    expect enrolled("Ann").get("/together?first=Rose&second=Lily&after=x").status() == 400
  })
}

// Adds photos of one scan each, whose every box is named by that many cousins, as Rose or Lily.
fn add_photos(count: Int, boxes: Int, cousins: Int) {
  run_sql("""
    with scans as (
      insert into scan (cousin_id, title, width, height)
      select 1, '', 2000, 1 from generate_series(1, {count}::int) returning id
    ), boxes as (
      insert into box (scan_id, cousin_id, x, y, width, height)
      select id, 1, n, 0, 1, 1 from scans, generate_series(1, {boxes}::int) n returning id
    )
    insert into tag (box_id, cousin_id, name, name_key)
    select id, cousin, name, name from boxes, generate_series(1, {cousins}::int) cousin,
      lateral (select case cousin when 1 then 'rose' else 'lily' end as name) given
    """)
}

// The photos on each page of a search for Rose and Lily.
fn pages() -> List<List<Int>> {
  var found = List<List<Int>>(), after = ""
  loop {
    reply = organizer().get("/together?first=Rose&second=Lily&after={after}")
    page = json.decode<Page<Sighting>>(reply.body)
    found.push(page.items.map(item => item.photo_id))
    after = page.next else return found
  }
}

test "a page ends once it has read 200 photos, 2,000 boxes or 20,000 tags, and the next goes on" {
  set_time_limit(2m)
  cases: List<(Int, Int, Int, List<List<Int>>)> = [
    (198, 1, 2, [[199, 200]]),
    (199, 1, 2, [[200], [201]]),
    (200, 1, 2, [[], [201, 202]]),
    (2, 999, 2, [[1, 2, 3], [4]]),
    (2, 1000, 2, [[1, 2], [3, 4]]),
    (2, 100, 99, [[1, 2, 3, 4]]),
    (2, 100, 100, [[1, 2], [3, 4]]),
  ]

  (count, boxes, cousins, expected) = cases[each(0..cases.size)]
  with_server(() => {
    run_sql("insert into cousin (name, name_key) select n, n from generate_series(2, 100) n")
    add_photos(count, boxes, cousins)
    add_photos(2, 2, 2)
    expect pages() == expected
  })
}
