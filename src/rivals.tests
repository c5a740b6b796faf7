// Faces that are on one spot but have different names, as the family sees them.
import json
import keys
import server/scenarios { TestClient }
import ./family {
  area_json, at, detached, draw, enrolled, enter_scan, faces_in, fits, merged, organizer, photos_of,
  post_merge, server_keys, stacked, vote_for, with_server,
}

with scenarios
with keys.Keys, keys.KeyChecks = server_keys()

// Ann has scan 1, where she has drawn box 1 around Iris. Returns Ann and Bo.
fn set_up_iris() -> (TestClient, TestClient) {
  (ann, bo) = (enrolled("Ann"), enrolled("Bo"))
  _ = draw(ann, enter_scan(ann, 1000, 800), (300, 200, 100, 120), "Iris")
  (ann, bo)
}

// Bo also draws box 2 around that face, as Lily, and Ann draws box 3 around Walter.
fn set_up_rivals() -> (TestClient, TestClient) {
  (ann, bo) = set_up_iris()
  _ = draw(bo, 1, (302, 203, 100, 120), "Lily")
  _ = draw(ann, 1, (600, 220, 90, 110), "Walter")
  (ann, bo)
}

// A line for each face: its names, whether it's disputed, and any rival_box_id.
fn lines(faces: json.Node) -> List<Text> {
  faces.items().map(face => {
    var words = face.at("names").items().map(name => "{name.at("name").text()}")
    if face.at("disputed").bool() { words.push("disputed") }
    if face.json().contains("rival_box_id") { words.push("by {face.at("rival_box_id").int()}") }
    words.join(" ")
  })
}

fn shown_at(path: Str) -> List<Text> { lines(json.parse(organizer().get(path).body).at("faces")) }

// The faces of the first photo that a search lists.
fn found_by(first: Str, second: Str) -> List<Text> {
  page = json.parse(organizer().get("/together?first={first}&second={second}").body)
  lines(page.at("items").item(0).at("faces"))
}

test "two names on one spot of a scan are a dispute" {
  with_server(() => {
    _ = set_up_rivals()
    expect photos_of("Iris", "Lily") == [(1, true)] and photos_of("Iris", "Walter") == [(1, true)]
    for path in ["/photos/1", "/scans/1"] {
      expect shown_at(path) == ["Iris disputed by 2", "Lily disputed by 1", "Walter"]
    }

    expect found_by("Iris", "Walter") == ["Iris disputed by 2", "Walter"]
    expect faces_in(1) == ["1: Iris(Ann) disputed", "2: Lily(Bo) disputed", "3: Walter(Ann)"]
  })
}

type Retreat = agree | withdraw | delete

test "faces stop being rivals once a cousin agrees, takes back their vote or deletes their box" {
  retreat = each(Retreat.all)
  with_server(() => {
    (_, bo) = set_up_rivals()
    match retreat {
      :agree => vote_for(bo, 2, "Iris")
      :withdraw => expect bo.delete("/boxes/2/vote").status() == 204
      :delete => expect bo.delete("/boxes/2").status() == 204
    }

    expected: List<Text> = match retreat {
      :agree => ["Iris", "Iris", "Walter"]
      :withdraw => ["Iris", "", "Walter"]
      :delete => ["Iris", "Walter"]
    }

    for path in ["/photos/1", "/scans/1"] { expect shown_at(path) == expected }
    expect photos_of("Iris", "Walter") == [(1, false)] and photos_of("Iris", "Lily").is_empty()
  })
}

test "a face that a sideways crop cuts off is a rival of the whole one, until it's detached" {
  with_server(() => {
    (_, bo) = set_up_iris()
    _ = draw(bo, enter_scan(bo, 800, 340), (200, 0, 120, 40), "Lily")
    expect photos_of("Iris", "Lily").is_empty()

    _ = merged([at(1, 0, 0), at(2, 0, 0, turns: 1)])
    expect photos_of("Iris", "Lily") == [(1, true)]
    expect bo.get("/photos/1").json_at("faces.1.rect") == area_json((300, 200, 40, 120))
    for path in ["/photos/1", "/scans/1", "/scans/2"] {
      expect shown_at(path) == ["Iris disputed by 2", "Lily disputed by 1"]
    }

    apart = detached(2)
    expect shown_at("/photos/1") == ["Iris"] and shown_at("/photos/{apart}") == ["Lily"]
  })
}

test "a loose box is a rival of a tight one" {
  with_server(() => {
    (_, bo) = set_up_iris()
    _ = draw(bo, enter_scan(bo), (275, 170, 150, 180), "Lily")
    _ = stacked([1, 2])
    expect photos_of("Iris", "Lily") == [(1, true)]
    expect shown_at("/photos/1") == ["Iris disputed by 2", "Lily disputed by 1"]
  })
}

test "a loose fit passes for two people, until the merge is corrected" {
  with_server(() => {
    for (cousin, name) in [(enrolled("Ann"), "Una"), (enrolled("Bo"), "Vera")] {
      _ = draw(cousin, enter_scan(cousin), (300, 200, 100, 120), name)
    }

    expect fits(post_merge([at(1, 0, 0), at(2, 20, 25)])) == [(1, 0, 0, 1, 0), (2, 20, 25, 1, 0)]
    expect photos_of("Una", "Vera") == [(1, false)]

    expect fits(post_merge([at(1, 0, 0), at(2, 20, 20)])) == [(1, 0, 0, 1, 1), (2, 20, 20, 1, 1)]
    expect photos_of("Una", "Vera").is_empty()
  })
}

test "one name on two faces is no dispute" {
  with_server(() => {
    (ann, bo) = (enrolled("Ann"), enrolled("Bo"))
    (hers, his) = (enter_scan(ann), enter_scan(bo))
    _ = draw(ann, hers, (300, 200, 100, 120), "Rose")
    _ = draw(ann, hers, (50, 50, 40, 40), "Walter")
    _ = draw(bo, his, (600, 220, 90, 110), "Rose")
    photo = stacked([hers, his])
    expect faces_in(photo) == ["1: Rose(Ann)", "2: Walter(Ann)", "3: Rose(Bo)"]
    expect photos_of("Rose", "Walter") == [(photo, false)]
    expect found_by("Rose", "Walter") == ["Rose", "Walter", "Rose"]
  })
}

test "sharing two thirds of a box is the same spot, and a row less isn't" {
  y = each(240, 241)
  with_server(() => {
    (_, bo) = set_up_iris()
    _ = draw(bo, 1, (300, y, 100, 120), "Lily")
    expect photos_of("Iris", "Lily") == [(1, y == 240)]
  })
}

test "a dispute doesn't spread along a chain of boxes" {
  with_server(() => {
    (ann, bo) = set_up_iris()
    _ = draw(ann, 1, (330, 200, 100, 120), "Iris")
    _ = draw(bo, 1, (360, 200, 100, 120), "Lily")
    expect photos_of("Iris", "Lily") == [(1, true)]
    expect shown_at("/photos/1") == ["Iris", "Iris disputed by 3", "Lily disputed by 2"]
  })
}

test "a scan shows a face's dispute even if its rival is off that scan" {
  with_server(() => {
    (_, bo) = set_up_iris()
    _ = draw(bo, 1, (330, 200, 100, 120), "Lily")
    _ = stacked([1, enter_scan(bo, 330, 800)])
    expect shown_at("/scans/2") == ["Iris disputed by 2"]
  })
}

test "a face points to its rivals' oldest box, even if that one isn't on its spot" {
  with_server(() => {
    (ann, bo) = set_up_iris()
    _ = draw(bo, enter_scan(bo), (320, 200, 100, 120))
    _ = draw(bo, 1, (350, 200, 100, 120), "Rose")
    _ = draw(ann, 1, (345, 200, 100, 120), "Lily")
    photo = stacked([1, 2])
    expect faces_in(photo)
      == ["1+2: Iris(Ann) disputed", "3: Rose(Bo) disputed", "4: Lily(Ann) disputed"]
    expect shown_at("/photos/1")
      == ["Iris disputed by 3", "Rose disputed by 1", "Lily disputed by 1"]
  })
}

test "a name with no vote makes a rival, and a face with no name has none" {
  with_server(() => {
    (ann, bo) = set_up_iris()
    _ = draw(ann, enter_scan(ann), (300, 200, 100, 120), "Lily")
    _ = draw(bo, 1, (302, 203, 100, 120))
    photo = stacked([1, 2])
    expect faces_in(photo) == ["1+2: Lily(Ann) Iris(~Ann) disputed", "3:"]
    expect shown_at("/photos/1") == ["Lily Iris disputed", ""]

    vote_for(bo, 3, "Lily")
    expect shown_at("/photos/1") == ["Lily Iris disputed by 3", "Lily disputed by 1"]
  })
}
