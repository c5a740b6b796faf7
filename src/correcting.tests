// A cousin corrects a name on a face that has boxes on several scans.
import keys
import tasks
import server/scenarios { TestClient }
import server/test_db
import ./family {
  detached, draw, enrolled, enter_scan, faces_in, faces_on, name_body, people, photos_of, run_sql,
  server_keys, stacked, vote_for, with_server,
}
import ./names
import ./picnic { box_a, box_b, rose_area, set_up_duplicates, walter_area }

with scenarios
with keys.Keys, keys.KeyChecks = server_keys()

// Checks the names of the face that has boxes A and B, in the photo and on both scans.
fn expect_face(names: Str) {
  expect faces_in(1) == ["1+3: {names}", "2: Walter(Ann)"]
  expect faces_on(1) == ["1: {names}", "2: Walter(Ann)"]
  expect faces_on(2) == ["3: {names}", "2: Walter(Ann)"]
}

test "a name is spelled as its oldest tag has it, even if that's on the newer box" {
  with_server(() => {
    (ann, bo, cy) = (enrolled("Ann"), enrolled("Bo"), enrolled("Cy"))
    set_up_duplicates(ann, "Rose")
    vote_for(bo, box_b, "MARY MCDONALD")
    vote_for(cy, box_a, "Mary McDonald")
    expect people() == ["MARY MCDONALD", "Rose", "Walter"]
    expect_face("MARY MCDONALD(Bo Cy) Rose(Ann) disputed")
  })
}

test "correcting capitals on one box of a face respells the name on them all" {
  with_server(() => {
    ann = enrolled("Ann")
    set_up_duplicates(ann, "mary mcdonald")
    vote_for(ann, box_b, "Mary McDonald")
    expect_face("Mary McDonald(Ann)")
    expect people() == ["Mary McDonald", "Walter"]

    _ = detached(2)
    expect faces_on(1) == ["1: Mary McDonald(Ann)", "2: Walter(Ann)"]
    expect faces_on(2) == ["3: Mary McDonald(Ann)"]
  })
}

test "a corrected spelling is newer than one that another cousin gave before it" {
  with_server(() => {
    (ann, bo) = (enrolled("Ann"), enrolled("Bo"))
    set_up_duplicates(ann, "mary mcdonald")
    vote_for(bo, each(box_a, box_b), "MARY MCDONALD")
    vote_for(ann, box_b, "Mary McDonald")
    expect_face("MARY MCDONALD(Ann Bo)")
    expect people() == ["MARY MCDONALD", "Walter"]
  })
}

test "a cousin with several names for a face keeps those that agree with the vote, in its spelling" {
  // The box and the name of the vote, and then the two boxes once they're apart.
  cases: List<(Int, Text, Text, Text)> = [
    (box_a, "Iris", "1: Iris(Ann)", "3:"),
    (box_a, "Rose", "1: Rose(Ann)", "3:"),
    (box_b, "IRIS", "1: IRIS(Ann)", "3: IRIS(Ann)"),
  ]

  (box, name, first, second) = cases[each(0..cases.size)]
  with_server(() => {
    ann = enrolled("Ann")
    set_up_duplicates(ann, "Iris", "Otto")
    vote_for(ann, box, name)
    expect_face("{name}(Ann)")

    _ = detached(2)
    expect faces_on(1) == [first, "2: Walter(Ann)"] and faces_on(2) == [second]
  })
}

test "a name that's corrected on a duplicate scan outlasts that scan" {
  with_server(() => {
    ann = enrolled("Ann")
    set_up_duplicates(ann, "Irs")
    vote_for(ann, box_b, "Iris")
    expect_face("Iris(Ann)")

    _ = detached(2)
    expect faces_on(1) == ["1: Iris(Ann)", "2: Walter(Ann)"] and faces_on(2) == ["3: Iris(Ann)"]

    expect ann.delete("/scans/2?with_boxes=true").status() == 204
    expect faces_on(1) == ["1: Iris(Ann)", "2: Walter(Ann)"]
    expect people() == ["Iris", "Walter"] and photos_of("Iris", "Walter") == [(1, false)]
  })
}

test "a correction names no other box, and leaves another cousin's name alone" {
  with_server(() => {
    (ann, bo) = (enrolled("Ann"), enrolled("Bo"))
    set_up_duplicates(ann, "Irs")
    _ = draw(bo, enter_scan(bo), rose_area, "Lily")
    _ = stacked([1, 2, 3])
    box = each(box_a, box_b)
    vote_for(ann, box, "Iris")
    expect faces_in(1) == ["1+3+4: Iris(Ann) Lily(Bo) disputed", "2: Walter(Ann)"]

    for scan in [2, 3] { _ = detached(scan) }
    expect faces_on(1) == ["1: Iris(Ann)", "2: Walter(Ann)"]
    expect faces_on(2) == [if box == box_b { "3: Iris(Ann)" } else { "3:" }]
    expect faces_on(3) == ["4: Lily(Bo)"]
  })
}

test "a correction that would pass the limit on name tags is refused, and changes nothing" {
  with_server(() => {
    ann = enrolled("Ann")
    set_up_duplicates(ann, "Irs")
    run_sql("insert into cousin (name, name_key) select n, n from generate_series(1, 19998) n")
    run_sql("""
      insert into tag (box_id, cousin_id, name, name_key)
      select 2, id, 'Walter', 'walter' from cousin where id > 2
      """)

    expect ann.put("/boxes/{box_b}/vote", name_body("Iris")).text_at("code") == "over_quota"
    expect faces_in(1)[0] == "1+3: Irs(Ann)"

    vote_for(ann, box_a, "Iris")
    expect faces_in(1)[0] == "1+3: Iris(Ann)"
  })
}

test "corrections that arrive at once leave each cousin's name on every box that had it" {
  set_time_limit(2m)
  with_server(() => {
    (ann, bo) = (enrolled("Ann"), enrolled("Bo"))
    set_up_duplicates(ann, "Irs")
    vote_for(bo, box_b, "Lilly")
    sent = [(ann, box_a, "Iris"), (ann, box_b, "Rose"), (bo, box_a, "Lily")]
    _ = simulate(only: [], () => tasks.map_index(3, i => vote_for(sent[i].0, sent[i].1, sent[i].2)))

    _ = detached(2)
    names = if people().has("Iris") { "Iris(Ann) Lily(Bo)" } else { "Lily(Bo) Rose(Ann)" }
    expect faces_on(1) == ["1: {names} disputed", "2: Walter(Ann)"]
    expect faces_on(2) == ["3: {names} disputed"]
  })
}

// ## Every way that a cousin may have named a face

data SavedTag { id: Int, box: Int, cousin: Text, name: Text }

fn saved_tags() -> List<SavedTag> {
  rows = test_db.rows("""
    select tag.id, box_id, cousin.name, tag.name from tag join cousin on cousin.id = cousin_id
    order by box_id, tag.id
    """)

  rows.map(row => {
    [id, box, cousin, name] = row.map(value => value else "null") else panic("it has four columns")
    SavedTag {
      id: id.to_int() else panic("it's an id"),
      box: box.to_int() else panic("it's an id"),
      cousin,
      name,
    }
  })
}

const face: List<Int> = [1, 2, 3]

fn SavedTag.is_anns_on_face(self) -> Bool { @cousin == "Ann" and face.has(@box) }

// Gives each of the face's boxes the name from Ann that's listed for it, unless that's empty.
fn set_anns_names(typed: [Str]) {
  run_sql("delete from tag where cousin_id = 2 and box_id = any({face})")
  for at, name in typed {
    if name == "" { continue }
    run_sql("""
      insert into tag (box_id, cousin_id, name, name_key)
      values ({face[at]}, 2, {name}, {names.key(name)})
      """)
  }
}

// Ann votes Iris on the box. This checks what has to be true of any vote.
fn check_vote(ann: TestClient, box: Int) {
  before = saved_tags()
  vote_for(ann, box, "Iris")
  after = saved_tags()

  // Nobody else's names change, and no other face's.
  expect after.filter(tag => not tag.is_anns_on_face())
    == before.filter(tag => not tag.is_anns_on_face())

  // Her tags on the face are all spelled as the vote was, and were given just now.
  (had, has) =
    (before.filter(tag => tag.is_anns_on_face()), after.filter(tag => tag.is_anns_on_face()))
  expect has.all(tag => tag.name == "Iris" and before.all(other => other.id < tag.id))

  // The vote names its box, and no other box gains a name.
  named = has.map(tag => tag.box)
  expect named.has(box) and named.all(id => id == box or had.any(tag => tag.box == id))

  if Set.of(had.map(tag => tag.name.lower_ascii())).size == 1 {
    // Correcting her only name leaves no box without one.
    expect had.all(tag => named.has(tag.box))
  } else {
    // Of several names, just the one that agrees with the vote is kept.
    expect had.all(tag => named.has(tag.box) == (tag.box == box or tag.name == "iris"))
  }
}

test "a vote on any box of a face is right, however the cousin had named its boxes" {
  set_time_limit(2m)
  with_server(() => {
    (ann, bo) = (enrolled("Ann"), enrolled("Bo"))
    scans = face.map(_ => enter_scan(ann))
    for at, name in ["Lily", "IRIS", "Irs"] {
      expect draw(bo, scans[at], rose_area, name) == face[at]
    }

    for at, name in ["Irs", "iris"] { _ = draw(ann, scans[at], walter_area, name) }
    _ = stacked(scans)

    box = face[each(0..face.size)]
    choices = ["", "Irs", "IRS", "iris", "Otto"]
    for first in choices {
      for second in choices {
        for third in choices {
          set_anns_names([first, second, third])
          check_vote(ann, box)
        }
      }
    }
  })
}
