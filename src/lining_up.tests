// Merges that work out a scan's offset from two boxes around one face.
import json
import keys
import tasks
import server/scenarios { Reply, TestClient }
import ./family {
  at, draw, enter_scan, faces_in, fits, lined_up, photo_view, post_merge, scaled, server_keys,
  shown_on, with_server,
}
import ./picnic { set_up_scans }
import ./rects { area_of }

with scenarios
with keys.Keys, keys.KeyChecks = server_keys()

// Bo's scan is a sideways crop at 400 dpi to Ann's 300, with box 3 around her Rose.
fn set_up_crop() -> TestClient {
  bo = set_up_scans(600, 900)
  _ = draw(bo, 2, (167, 600, 160, 133), "Lily")
  bo
}

// Bo's scan is like Ann's, and has a small box 3 in its corner.
fn set_up_small_box() -> TestClient {
  bo = set_up_scans(1000, 800)
  _ = draw(bo, 2, (0, 0, 40, 40), "Lily")
  bo
}

test "a sideways crop is lined up at another resolution, and stays there without its box" {
  with_server(() => {
    bo = set_up_crop()
    reply = post_merge([scaled(at(1, 0, 0), 4), scaled(lined_up(2, 3, 1, turns: 1), 3)])
    expect fits(reply) == [(1, 0, 0, 2, 1), (2, 699, 299, 1, 1)]
    expect faces_in(1) == ["1+3: Lily(Bo) Rose(Ann) disputed", "2: Walter(Ann)"]
    expect area_of(photo_view(1).faces[0].rect) == (1200, 800, 400, 480)
    expect shown_on(2, 2) == ((193, 213, 148, 120), true, false)

    expect bo.delete("/boxes/3").status() == 204
    expect photo_view(1).scans.map(scan => (scan.x, scan.y)) == [(0, 0), (699, 299)]
  })
}

test "a negative offset that ends in a half goes to the lower number" {
  with_server(() => {
    _ = set_up_crop()
    reply = post_merge([scaled(at(2, 0, 0, turns: 1), 3), scaled(lined_up(1, 1, 3), 4)])
    expect fits(reply) == [(2, 0, 0, 1, 1), (1, -700, -299, 2, 1)]
    expect shown_on(2, 2) == ((193, 213, 148, 121), true, false)
  })
}

test "lining up doesn't itself combine the boxes" {
  with_server(() => {
    _ = set_up_small_box()
    expect fits(post_merge([at(1, 0, 0), lined_up(2, 3, 1)]))
      == [(1, 0, 0, 2, 0), (2, 330, 240, 1, 0)]
    expect faces_in(1) == ["1: Rose(Ann) disputed", "2: Walter(Ann)", "3: Lily(Bo) disputed"]
    expect photo_view(1).faces.map(face => face.rival_box_id) == [some(3), none, some(1)]
  })
}

test "a scan is lined up with where this merge puts another, which may be lined up itself" {
  with_server(() => {
    bo = set_up_small_box()
    _ = draw(bo, enter_scan(bo), (5, 6, 20, 20))
    for x in [0, 1000] {
      reply = post_merge([at(1, x, 0), lined_up(2, 3, 1), scaled(lined_up(3, 4, 3), 2)])
      expect fits(reply) == [(1, x, 0, 2, 0), (2, x + 330, 240, 1, 1), (3, x + 320, 228, 1, 1)]
    }
  })
}

// Sends a merge of scans that aren't merged yet, and expects it to leave them as they were.
fn refused(scans: [json.Writer], status: Int) -> Reply {
  before = [photo_view(1), photo_view(2)]
  reply = post_merge(scans)
  expect reply.status() == status and [photo_view(1), photo_view(2)] == before
  reply
}

fn code_for(scans: [json.Writer]) -> Text { refused(scans, 400).text_at("code") }

test "a scan needs both x and y, or else line_up" {
  with_server(() => {
    _ = set_up_small_box()
    bare = json.object().put("id", 2).put("quarter_turns", 0)
    cases = [
      (lined_up(2, 3, 1).put("x", 0), "line_up"),
      (lined_up(2, 3, 1).put("y", 0), "line_up"),
      (lined_up(2, 3, 1).put("x", 0).put("y", 0), "line_up"),
      (lined_up(2, 3, 1).int("x", none), "x"),
      (at(2, 0, 0).int("line_up", none), "line_up"),
      ((copy bare).object("line_up", json.object().put("box_id", 3)), "line_up.with_box_id"),
      ((copy bare).put("x", 0), "y"),
      ((copy bare).put("y", 0), "x"),
      (bare, "x"),
    ]

    for (scan, field) in cases {
      expect refused([at(1, 5, 5), scan], 400).text_at("field") == "scans[1].{field}"
    }

    expect refused([lined_up(2, 3, 1).put("x", 0)], 400).body
      == `{"error":"scans[0].line_up: can't go with x or y","field":"scans[0].line_up"}`
  })
}

test "a box that's on the wrong scan, or doesn't exist, is refused" {
  with_server(() => {
    bo = set_up_small_box()
    unlisted = draw(bo, enter_scan(bo), (0, 0, 40, 40))
    expect code_for([lined_up(2, 3, 1), at(1, 0, 0)]) == "bad_line_up"
    for (box, with_box) in [(2, 1), (1, 3), (3, 3), (3, unlisted), (unlisted, 1)] {
      expect code_for([at(1, 5, 5), lined_up(2, box, with_box)]) == "bad_line_up"
    }

    for (box, with_box) in [(3, 99), (99, 1), (2, 99), (3, Int.min_value())] {
      _ = refused([at(1, 5, 5), lined_up(2, box, with_box)], 404)
    }
  })
}

test "a worked-out offset may be 1,000,000 either way, and no more" {
  with_server(() => {
    _ = set_up_small_box()
    for (x, y) in [(1_000_000, 0), (999_671, 0), (0, 999_761)] {
      expect code_for([at(1, x, y), lined_up(2, 3, 1)]) == "too_large"
    }

    for (x, y) in [(-999_671, 0), (0, -999_761)] {
      expect code_for([at(2, x, y), lined_up(1, 1, 3)]) == "too_large"
    }

    expect fits(post_merge([at(1, 999_670, 999_760), lined_up(2, 3, 1)]))[1]
      == (2, 1_000_000, 1_000_000, 1, 0)
    expect fits(post_merge([at(2, -999_670, -999_760), lined_up(1, 1, 3)]))[1]
      == (1, -1_000_000, -1_000_000, 2, 0)
  })
}

test "a box that's deleted during a merge either lines its scan up or is missing" {
  head_start = each(0ms, 1s)
  with_server(() => {
    bo = set_up_small_box()
    replies = tasks.map_index(2, i => {
      if i == 1 { return bo.delete("/boxes/3") }
      scenarios.wait(head_start)
      post_merge([at(1, 0, 0), lined_up(2, 3, 1)])
    })

    expect replies[1].status() == 204
    if replies[0].status() == 404 {
      expect photo_view(1).scans.size == 1 and photo_view(2).faces.is_empty()
    } else {
      expect fits(replies[0])[1] == (2, 330, 240, 1, 0) and photo_view(1).scans[1].x == 330
    }
  })
}
