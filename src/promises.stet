// What the family can rely on, from a photo's saved rows to its reply. These hold however the scans
// are placed, and placing them is all that a merge does.
import json
import ./catalog { Photo, Saved }
import ./faces { Face }
import ./geometry { Placement, Rect }
import ./round_trip
import ./spots
import ./votes
import ./views { FaceView, NameView, PhotoView, ScanView }

// `catalog.photo` and the route that shows it claim these between them.
spec fn is_reply_for(saved: Saved, photo: Photo, reply: PhotoView) -> Bool {
  photo.is_made_of(saved) and reply.shows(photo)
}

pub proof fn boxes_are_shown_as_drawn(saved: Saved, photo: Photo, reply: PhotoView) {
  require is_reply_for(saved, photo, reply)
  claim every row in saved.boxes {
    any face in reply.faces {
      any box in face.boxes {
        box.id == row.id and box.scan_id == row.scan_id and box.rect == row.rect
      }
    }
  }

  prove every placement: Placement, a: Rect, b: Rect, in_frame: Rect {
    if placement.just_covers(a, in_frame) and placement.just_covers(b, in_frame) { a == b }
  } by {
    round_trip.same_pixels_same_rect(placement, a, b, in_frame)
  }
}

spec fn has_box(face: FaceView, id: Int) -> Bool {
  any box in face.boxes { box.id == id }
}

// Whether `name` is how some cousin spelled the name that has this key.
spec fn spells(saved: Saved, name: Text, key: Text) -> Bool {
  any row in saved.tags { row.tag.key == key and row.tag.name == name }
}

spec fn credits(name: NameView, cousin: Text) -> Bool {
  name.voters.has(cousin) or name.earlier.has(cousin)
}

spec fn loses_no_name(saved: Saved, face: FaceView) -> Bool {
  every row in saved.tags {
    if has_box(face, row.box_id) {
      any name in face.names {
        spells(saved, name.name, row.tag.key) and credits(name, row.tag.cousin)
      }
    }
  }
}

spec fn gave(saved: Saved, cousin: Text, name: Text, face: FaceView) -> Bool {
  any row in saved.tags {
    has_box(face, row.box_id) and row.tag.cousin == cousin and spells(saved, name, row.tag.key)
  }
}

spec fn makes_up_no_name(saved: Saved, face: FaceView) -> Bool {
  every name in face.names {
    (every cousin in name.voters { gave(saved, cousin, name.name, face) })
      and every cousin in name.earlier { gave(saved, cousin, name.name, face) }
  }
}

spec fn has_two_names(saved: Saved, face: FaceView) -> Bool {
  any one in saved.tags {
    any other in saved.tags {
      has_box(face, one.box_id) and has_box(face, other.box_id) and one.tag.key != other.tag.key
    }
  }
}

spec fn is_marked_rightly(saved: Saved, face: FaceView) -> Bool {
  face.disputed == (has_two_names(saved, face) or face.rival_box_id is not none)
}

pub proof fn names_are_shown_as_given(saved: Saved, photo: Photo, reply: PhotoView) {
  require is_reply_for(saved, photo, reply)
  claim every face in reply.faces { loses_no_name(saved, face) }
  claim every face in reply.faces { makes_up_no_name(saved, face) }
  claim every face in reply.faces { is_marked_rightly(saved, face) }

  prove every i, face in reply.faces {
    loses_no_name(saved, face) and makes_up_no_name(saved, face) and is_marked_rightly(saved, face)
  } by {
    names_of_one_face(saved, photo, photo.faces[i], face)
  }
}

proof fn names_of_one_face(saved: Saved, photo: Photo, face: Face, shown: FaceView) {
  require shown.shows(photo, face)
  require every box in face.boxes {
    any row in saved.boxes { catalog.is_box_of(box, row, photo.scans, saved.tags) }
  }

  claim loses_no_name(saved, shown)
  claim makes_up_no_name(saved, shown)
  claim is_marked_rightly(saved, shown)

  prove every box in face.boxes { has_box(shown, box.id) }
  prove every row in saved.tags {
    if has_box(shown, row.box_id) {
      any box in face.boxes { box.tags.has(row.tag) }
    }
  }

  prove every box in face.boxes {
    every tag in box.tags {
      any row in saved.tags { row.tag == tag and has_box(shown, row.box_id) }
    }
  }

  prove every key, candidate in face.names { spells(saved, candidate.name, key) }
  prove every row in saved.tags {
    if has_box(shown, row.box_id) { votes.shows(face.names, row.tag) }
  }

  prove every row in saved.tags {
    if votes.shows(face.names, row.tag) {
      any name in shown.names {
        name.name == face.names[row.tag.key].name and credits(name, row.tag.cousin)
      }
    }
  }

  prove every _, candidate in face.names {
    (every cousin in candidate.voters { gave(saved, cousin, candidate.name, shown) })
      and every cousin in candidate.earlier { gave(saved, cousin, candidate.name, shown) }
  }
}

// Whether a cousin gave the name that has this key to a box, which is inside its scan as every
// drawn box is, and is at `in_frame`.
spec fn is_named_at(saved: Saved, photo: Photo, key: Text, in_frame: Rect) -> Bool {
  any box in saved.boxes {
    photo.scans.get(box.scan_id) is some(scan)
      and scan.placement.scan.holds(box.rect)
      and scan.placement.puts_at(box.rect, in_frame)
      and any row in saved.tags { row.box_id == box.id and row.tag.key == key }
  }
}

// Two people who are named on the same spot are never listed as together without a mark, whether or
// not their boxes were combined. A search lists a photo as `faces.together` says.
pub proof fn one_spot_never_passes_for_two_people(
  saved: Saved,
  photo: Photo,
  first: Text,
  second: Text,
  a: Rect,
  b: Rect,
) {
  require photo.is_made_of(saved) and first != second
  require is_named_at(saved, photo, first, a) and is_named_at(saved, photo, second, b)
  require spots.are_on_same_spot(a, b)
  claim faces.together(photo.faces, first, second) != :agreed

  some_face_has_name(saved, photo, first, a)
  some_face_has_name(saved, photo, second, b)
  faces.one_spot_is_never_agreed(photo.faces, first, second, a, b)
}

proof fn some_face_has_name(saved: Saved, photo: Photo, key: Text, rect: Rect) {
  require photo.is_made_of(saved) and is_named_at(saved, photo, key, rect)
  claim any face in photo.faces { face.is_called_at(key, rect) }
}

pub proof fn json_leaves_nothing_out(photo: PhotoView, scan: ScanView) {
  claim json.try_decode<PhotoView>(json.encode(photo)) == photo
  claim json.try_decode<ScanView>(json.encode(scan)) == scan
}
