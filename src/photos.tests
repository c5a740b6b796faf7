import keys
import server/scenarios
import ./family { draw, enrolled, enter_scan, server_keys, stacked, with_server }

with scenarios
with keys.Keys, keys.KeyChecks = server_keys()

fn ids_on(page: scenarios.Reply) -> List<Int> {
  List.filled_by(page.int_at("items.size"), at => page.int_at("items.{at}.id"))
}

test "merged scans are listed as one photo" {
  with_server(() => {
    ann = enrolled("Ann")
    for _ in 0..3 { _ = enter_scan(ann) }
    _ = stacked([3, 1])
    expect ann.get("/photos").json_at("items")
      == `[{"id":1,"scan_ids":[1,3]},{"id":2,"scan_ids":[2]}]`
  })
}

test "scans, photos and cousins are each listed a page at a time" {
  with_server(() => {
    (ann, _) = (enrolled("Ann"), enrolled("Bo"))
    for _ in 0..3 { _ = enter_scan(ann) }
    for list in ["/scans", "/photos", "/cousins"] {
      first = ann.get("{list}?limit=2")
      expect ids_on(first) == [1, 2]

      last = ann.get("{list}?limit=2&after={first.text_at("next")}")
      expect ids_on(last) == [3] and json.parse(last.body).at("next").opt_text() is none
    }
  })
}

test "each name is listed once, however it was typed" {
  with_server(() => {
    ann = enrolled("Ann")
    scan = enter_scan(ann)
    for name in ["Rose", "Lily", "ROSE", "iris"] { _ = draw(ann, scan, (0, 0, 5, 5), name) }

    first = ann.get("/people?limit=2")
    expect first.json_at("items") == `[{"name":"iris"},{"name":"Lily"}]`
    expect ann.get("/people?after={first.text_at("next")}").json_at("items") == `[{"name":"Rose"}]`
  })
}
