// Finds the photos that show two people together.
import error
import json { Json }
import sql { Row }
import server/db { Page, Tx }
import server/http
import server/owned
import server/verbs { Verbs }
import ./access { Cousin }
import ./catalog
import ./faces
import ./names { Name }
import ./views { FaceView }

pub fn add_routes(edit router: http.Router<Text>) { router.query("GET /together", list_together) }

data People is http.Query { first: Name, second: Name }

// `faces` has those with either name.
data Sighting is Json { photo_id: Int, disputed: Bool, faces: List<FaceView> }

data PhotoId is Row { photo_id: Int }

fn list_together(
  _: Cousin,
  edit tx: Tx,
  people: People,
  paging: owned.Wanted<25>,
) -> Page<Sighting> {
  // However large the catalog is, one request only reads a little of it.
  claim catalog.photo.calls.size <= 200

  // Of the photos that it reads, it lists just those that show both people.
  claim if succeeds {
    after catalog.photo(_, _) returned photo {
      any sighting(given, _, _) returned _ { identical(given, photo) }
    }
  }

  claim before sighting(_, one, other) {
    one == names.key(people.first) and other == names.key(people.second)
  }

  claim if succeeds {
    every sighting(_, _, _) returned seen { seen is not some(item) or result.items.has(item) }
  }

  claim if succeeds {
    every item in result.items {
      any sighting(_, _, _) returned seen { seen == some(item) }
    }
  }

  (first, second) = (names.key(people.first), names.key(people.second))
  if first == second {
    fail error.bad_request("name two different people", code: "same_person")
  }

  // The database finds the photos that have both names. Some have them on just one face, so it can
  // take several of its pages to fill one of ours.
  with_both: sql.Rows<PhotoId> = """
    select scan.photo_id from {access.tags()}
    join {access.boxes()} on box.id = tag.box_id join {access.scans()} on scan.id = box.scan_id
    where tag.name_key in ({first}, {second})
    group by scan.photo_id having count(distinct tag.name_key) = 2
    """

  wanted = paging.page()
  var found = Page<Sighting> { items: [], next: wanted.after }
  loop {
    rest = db.PageRequest { after: found.next, limit: wanted.limit - found.items.size }
    page = tx.page<PhotoId>(with_both, "photo_id", rest)
    for each in page.items {
      photo = catalog.photo(edit tx, each.photo_id)
      if sighting(photo, first, second) is some(seen) { found.items.push(seen) }
    }

    found.next = page.next
    if found.next is none or found.items.size == wanted.limit { return found }
  }
}

fn sighting(photo: catalog.Photo, first: Text, second: Text) -> Sighting? {
  claim (result is none) == (faces.together(photo.faces, first, second) == :no)
  claim if result is some(seen) {
    seen.photo_id == photo.id
      and seen.disputed == (faces.together(photo.faces, first, second) == :disputed)
  }

  // It shows the faces that have either name, each with all of its other names too.
  claim if result is some(seen) {
    wanted = photo.faces.filter(face => face.is_called(first) or face.is_called(second))
    seen.faces.size == wanted.size
      and every i in 0..wanted.size { seen.faces[i].shows(photo, wanted[i]) }
  }

  disputed = match faces.together(photo.faces, first, second) {
    :no => return none
    :agreed => false
    :disputed => true
  }

  named = photo.faces.filter(face => face.has_name(first) or face.has_name(second))
  Sighting { photo_id: photo.id, disputed, faces: named.map(face => views.of_face(photo, face)) }
}
