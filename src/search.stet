// Finds the photos that show two people together.
import error
import json { Json }
import server/db { Page, Tx }
import server/http
import server/owned
import server/verbs { Verbs }
import ./access { Cousin }
import ./catalog
import ./faces
import ./names { Name }
import ./quotas
import ./views { FaceView }

pub fn add_routes(edit router: http.Router<Text>) { router.query("GET /together", list_together) }

data People is http.Query { first: Name, second: Name }

// `faces` has those with either name.
data Sighting is Json { photo_id: Int, disputed: Bool, faces: List<FaceView> }

const max_photos_read = 200

// What one request has read so far.
type Work { photos: Int = 0, boxes: Int = 0, tags: Int = 0 }

fn Work.add(edit self, photo: catalog.Photo) {
  @photos += 1
  @boxes += photo.faces.sum(face => face.boxes.size)
  @tags += photo.faces.sum(face => face.boxes.sum(box => box.tags.size))
}

// A page ends here even if it isn't full, so it never has more to match or to show than two of the
// largest photos.
fn Work.is_enough(self) -> Bool {
  @photos >= max_photos_read
    or @boxes >= quotas.max_boxes_per_photo
    or @tags >= quotas.max_tags_per_photo
}

fn list_together(
  _: Cousin,
  edit tx: Tx,
  people: People,
  paging: owned.Wanted<25>,
) -> Page<Sighting> {
  // However large the catalog is, one request only reads a little of it.
  claim catalog.photo.calls.size <= 200

  // Of the photos that it reads, it lists just those that show both people.
  claim if succeeds {
    after catalog.photo(_, _) returned photo {
      any sighting(given, _, _) returned _ { identical(given, photo) }
    }
  }

  claim before sighting(given, _, _) {
    any catalog.photo(_, _) returned photo { identical(given, photo) }
  }

  claim before sighting(_, one, other) {
    one == names.key(people.first) and other == names.key(people.second)
  }

  claim if succeeds {
    every sighting(_, _, _) returned seen { seen is not some(item) or result.items.has(item) }
  }

  claim if succeeds {
    every item in result.items {
      any sighting(_, _, _) returned seen { seen == some(item) }
    }
  }

  (first, second) = (names.key(people.first), names.key(people.second))
  if first == second {
    fail error.bad_request("name two different people", code: "same_person")
  }

  wanted = paging.page()
  after =
    error.check_field("after", (wanted.after else "0").to_int(), "has to be an earlier page's next")
  ids = with_both_names(edit tx, first, second, after)

  var items = List<Sighting>(), work = Work {}
  for done, id in ids {
    invariant catalog.photo.calls.size == work.photos and work.photos <= max_photos_read

    if items.size == wanted.limit or work.is_enough() {
      return Page { items, next: "{ids[done - 1]}" }
    }

    photo = catalog.photo(edit tx, id)
    work.add(photo)
    if sighting(photo, first, second) is some(seen) { items.push(seen) }
  }

  Page { items, next: none }
}

// The ids of the next photos that have both names, though some may have them on just one face. It
// finds one more than a request can read, to tell whether there's another page.
fn with_both_names(edit tx: Tx, first: Text, second: Text, after: Int) -> List<Int> {
  tx.all<Int>("""
    select scan.photo_id from {access.tags()}
    join {access.boxes()} on box.id = tag.box_id join {access.scans()} on scan.id = box.scan_id
    where tag.name_key in ({first}, {second}) and scan.photo_id > {after}
    group by scan.photo_id having count(distinct tag.name_key) = 2
    order by scan.photo_id limit {max_photos_read + 1}
    """)
}

fn sighting(photo: catalog.Photo, first: Text, second: Text) -> Sighting? {
  claim (result is none) == (faces.together(photo.faces, first, second) == :no)
  claim if result is some(seen) {
    seen.photo_id == photo.id
      and seen.disputed == (faces.together(photo.faces, first, second) == :disputed)
  }

  // It shows the faces that have either name, each with all of its other names too.
  claim if result is some(seen) {
    wanted = photo.faces.filter(face => face.is_called(first) or face.is_called(second))
    seen.faces.size == wanted.size
      and every i in 0..wanted.size { seen.faces[i].shows(photo, wanted[i]) }
  }

  disputed = match faces.together(photo.faces, first, second) {
    :no => return none
    :agreed => false
    :disputed => true
  }

  named = photo.faces.filter(face => face.has_name(first) or face.has_name(second))
  Sighting { photo_id: photo.id, disputed, faces: named.map(face => views.of_face(photo, face)) }
}
