// Who may call each route, and what the others can learn from it.
import keys
import sql
import server/access_test { Customer }
import server/scenarios { anonymous }
import server/test_db
import server/two_worlds
import ./family {
  at, draw, enrolled, enter_scan, lined_up, organizer, post_merge, scaled, server_keys, stacked,
  with_server, with_token,
}
import ./picnic { rose_area, walter_area }

with scenarios
with keys.Keys, keys.KeyChecks = server_keys()

// ## Every route, as every kind of caller

fn set_up_family(name: Str) -> Customer {
  (first, second) = (enrolled(name), enrolled("{name} junior"))
  scans = [enter_scan(first), enter_scan(first)]
  var roses = List<Int>()
  for scan in scans {
    roses.push(draw(first, scan, rose_area, "Rose"))
    _ = draw(first, scan, walter_area, "{name} senior")
  }

  _ = stacked(scans)
  layout = [at(scans[0], 0, 0), lined_up(scans[1], roses[1], roses[0])]
  expect post_merge(layout.map(scan => scaled(scan, 2))).status() == 200
  _ = first.delete("/scans/{enter_scan(first)}")
  _ = enter_scan(first)

  // The second owns a scan that has one of the first's names on it.
  _ = second.delete("/scans/{enter_scan(second)}?with_boxes=true")
  _ = draw(first, enter_scan(second), rose_area, "Rose")
  _ = first.get("/together?first=Rose&second={name}%20senior")

  others_tags: Sql =
    "select * from tag where cousin_id in (select id from cousin where name = {name})"
  Customer {
    people: [first, second],
    staff: [organizer()],
    staff_only: [
      "POST /cousins",
      "POST /cousins/:id/token",
      "POST /merges",
      "POST /scans/:id/detach",
    ],
    never_changes: [([second, organizer()], others_tags)],
  }
}

// This finds each route by itself, including any that's added later.
test "strangers are kept out, only the organizer merges, and nobody changes another's names" {
  set_time_limit(5m)
  access_test.run(with_server, set_up_family, [:shared("/*")], read_rows: test_db.rows)
}

// ## Secrets

test "a stranger can't tell what's in the catalog" {
  set_time_limit(5m)
  two_worlds.run(with_server, worlds => {
    ann = enrolled("Ann")
    former = enrolled("Bo")
    expect organizer().post("/cousins/3/token", "").status() == 201
    _ = worlds.secretly(
      owner: ann,
      outsiders: [anonymous(), with_token("eve", "a guess"), former],
      () => {
        scan = enter_scan(ann)
        _ = draw(ann, scan, rose_area, "Rose")
        ann.post("/scans/{scan}/boxes", `{"x":300,"y":0,"width":9,"height":9,"name":"Walter"}`)
      },
    )
    worlds.also_get(["/together?first=Rose&second=Walter"])
  })
}

test "nothing that a cousin is sent depends on another's token" {
  set_time_limit(5m)
  two_worlds.run(with_server, worlds => {
    (ann, bo) = (enrolled("Ann"), enrolled("Bo"))
    scan = enter_scan(ann)
    _ = draw(ann, scan, rose_area, "Rose")
    _ = draw(ann, scan, walter_area, "Walter")
    _ = worlds.secretly(owner: ann, outsiders: [bo], () => organizer().post("/cousins/2/token", ""))
    worlds.also_get(["/together?first=Rose&second=Walter"])
  })
}
