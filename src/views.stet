// What the family is shown of a photo, as JSON.
import json { Json }
import ./catalog { Photo, Scan }
import ./faces { Face, FaceBox }
import ./geometry { Placement, Rect }
import ./votes { Candidate }

pub data PhotoView { id: Int, scans: List<PlacedScan>, faces: List<FaceView> }
pub PhotoView is Json

pub data PlacedScan {
  id: Int,
  title: Text,
  width: Int,
  height: Int,
  quarter_turns: Int,
  scale: Int,
  x: Int,
  y: Int,
}

// `rect` is where the face's first box is in the shared frame. A face that has no rival leaves out
// `rival_box_id`.
pub data FaceView {
  rect: Rect,
  boxes: List<BoxView>,
  names: List<NameView>,
  disputed: Bool,
  rival_box_id: Int?,
}

// `earlier` has the cousins who gave this name, but whose vote goes to a later one.
pub data NameView { name: Text, votes: Int, voters: List<Text>, earlier: List<Text> }

// `rect` is in the scan's own pixels, as it was drawn.
pub data BoxView { id: Int, scan_id: Int, rect: Rect }

// One scan, with every face of its photo that can be seen on it.
pub data ScanView {
  id: Int,
  photo_id: Int,
  title: Text,
  width: Int,
  height: Int,
  faces: List<FaceOnScan>,
}

pub ScanView is Json

// `rect` is in this scan's pixels. If the face is `carried`, that comes from another scan's box,
// whose id is `box_id`. It's then rounded outward to whole pixels, and may reach past the edge.
pub data FaceOnScan {
  rect: Rect,
  box_id: Int,
  carried: Bool,
  cut_off: Bool,
  names: List<NameView>,
  disputed: Bool,
  rival_box_id: Int?,
}

// Whether the face has a box that was drawn on the scan, or that has a pixel on it.
spec fn is_seen_on(scan: Scan, face: Face) -> Bool {
  any box in face.boxes {
    box.mark.scan_id == scan.id or scan.placement.reaches(box.mark.rect)
  }
}

// Whether this has each face that can be seen on the scan, and no other.
pub spec fn ScanView.shows(self, photo: Photo, scan: Scan) -> Bool {
  @id == scan.id
    and @photo_id == photo.id
    and @title == scan.title
    and @width == scan.placement.scan.width
    and @height == scan.placement.scan.height
    and @faces.size == photo.faces.count(face => is_seen_on(scan, face))
    and (every face in photo.faces {
      if is_seen_on(scan, face) {
        any shown in @faces { shown.shows(scan, face) }
      }
    })
    and every shown in @faces {
      any face in photo.faces { shown.shows(scan, face) }
    }
}

pub fn of_scan(photo: Photo, scan: Scan) -> ScanView {
  claim result.shows(photo, scan)

  ScanView {
    id: scan.id,
    photo_id: photo.id,
    title: scan.title,
    width: scan.placement.scan.width,
    height: scan.placement.scan.height,
    faces: photo.faces.filter_map(face => of_face_on(scan, face)),
  }
}

// A scan shows its own box of a face if it has one, and otherwise the first that reaches it.
spec fn is_box_to_show(scan: Scan, boxes: [FaceBox], at: Int) -> Bool {
  require 0 <= at < boxes.size

  boxes[at].mark.scan_id == scan.id
    or ((every box in boxes { box.mark.scan_id != scan.id })
      and scan.placement.reaches(boxes[at].mark.rect)
      and every i in 0..at { not scan.placement.reaches(boxes[i].mark.rect) })
}

spec fn FaceOnScan.shows(self, scan: Scan, face: Face) -> Bool {
  (any at, box in face.boxes {
    is_box_to_show(scan, face.boxes, at)
      and @box_id == box.id
      and scan.placement.just_covers(@rect, box.mark.rect)
      and @carried == (box.mark.scan_id != scan.id)
  })
    and @cut_off == not scan.placement.scan.holds(@rect)
    and lists_names(@names, face)
    and @disputed == face.is_disputed()
    and @rival_box_id == face.rival_box_id
}

// Returns none if the face was cropped away.
fn of_face_on(scan: Scan, face: Face) -> FaceOnScan? {
  claim (result is not none) == is_seen_on(scan, face)
  claim if result is some(shown) { shown.shows(scan, face) }

  own = face.boxes.find_where(each => each.mark.scan_id == scan.id)
  visible = face.boxes.find_where(each => scan.placement.shows_part_of(each.mark.rect))
  box = face.boxes[try (own else visible)]
  rect = scan.placement.to_scan(box.mark.rect)
  FaceOnScan {
    rect,
    box_id: box.id,
    carried: box.mark.scan_id != scan.id,
    cut_off: not scan.placement.scan.holds(rect),
    names: of_names(face),
    disputed: face.is_disputed(),
    rival_box_id: face.rival_box_id,
  }
}

// Whether this has each of the photo's scans and faces, in order.
pub spec fn PhotoView.shows(self, photo: Photo) -> Bool {
  scans = photo.scans.values()
  @id == photo.id
    and @scans.size == scans.size
    and (every i in 0..scans.size { @scans[i].shows(scans[i]) })
    and @faces.size == photo.faces.size
    and every i in 0..@faces.size { @faces[i].shows(photo, photo.faces[i]) }
}

pub fn of_photo(photo: Photo) -> PhotoView {
  claim result.shows(photo)

  PhotoView {
    id: photo.id,
    scans: photo.scans.values().map(scan => of_placed_scan(scan)),
    faces: photo.faces.map(face => of_face(photo, face)),
  }
}

spec fn PlacedScan.shows(self, scan: Scan) -> Bool {
  Placement { scan: size, quarter_turns, scale, x, y } = scan.placement
  @id == scan.id
    and @title == scan.title
    and @width == size.width
    and @height == size.height
    and @quarter_turns == quarter_turns
    and @scale == scale
    and @x == x
    and @y == y
}

fn of_placed_scan(scan: Scan) -> PlacedScan {
  placement = scan.placement
  PlacedScan {
    id: scan.id,
    title: scan.title,
    width: placement.scan.width,
    height: placement.scan.height,
    quarter_turns: placement.quarter_turns,
    scale: placement.scale,
    x: placement.x,
    y: placement.y,
  }
}

pub spec fn FaceView.shows(self, photo: Photo, face: Face) -> Bool {
  @rect == face.boxes[0].mark.rect
    and @boxes.size == face.boxes.size
    and (every i in 0..@boxes.size { @boxes[i].shows(photo, face.boxes[i]) })
    and lists_names(@names, face)
    and @disputed == face.is_disputed()
    and @rival_box_id == face.rival_box_id
}

pub fn of_face(photo: Photo, face: Face) -> FaceView {
  claim result.shows(photo, face)

  FaceView {
    rect: face.boxes[0].mark.rect,
    boxes: face.boxes.map(box => of_box(photo, box)),
    names: of_names(face),
    disputed: face.is_disputed(),
    rival_box_id: face.rival_box_id,
  }
}

// Whether `listed` has each of these cousins once, and nobody else.
spec fn lists_once(listed: [Text], cousins: Set<Text>) -> Bool {
  listed.size == cousins.size
    and (every cousin in cousins { listed.has(cousin) })
    and every cousin in listed { cousins.has(cousin) }
}

spec fn NameView.shows(self, candidate: Candidate) -> Bool {
  @name == candidate.name
    and @votes == candidate.voters.size
    and lists_once(@voters, candidate.voters)
    and lists_once(@earlier, candidate.earlier)
}

spec fn share_no_voter(a: NameView, b: NameView) -> Bool {
  every cousin in a.voters { not b.voters.has(cousin) }
}

// Whether `listed` has all of the face's names and no others, with the most votes first, and with
// no cousin's vote under two of them.
spec fn lists_names(listed: [NameView], face: Face) -> Bool {
  listed.size == face.names.size
    and (every _, candidate in face.names {
      any each in listed { each.shows(candidate) }
    })
    and (every each in listed {
      any _, candidate in face.names { each.shows(candidate) }
    })
    and every j in 0..listed.size {
      every i in 0..j {
        listed[i].votes >= listed[j].votes and share_no_voter(listed[i], listed[j])
      }
    }
}

fn of_names(face: Face) -> List<NameView> {
  claim lists_names(result, face)

  var names = face.names.values().map(candidate => of_name(candidate))
  prove every i in 0..names.size {
    every j in 0..names.size { i == j or share_no_voter(names[i], names[j]) }
  }

  names.sort_by(each => (-each.votes, each.name[..]))
  names
}

fn of_name(candidate: Candidate) -> NameView {
  claim result.shows(candidate)

  NameView {
    name: candidate.name,
    votes: candidate.voters.size,
    voters: candidate.voters.keys().sorted(),
    earlier: candidate.earlier.keys().sorted(),
  }
}

spec fn BoxView.shows(self, photo: Photo, box: FaceBox) -> Bool {
  photo.scans.get(box.mark.scan_id) is some(scan)
    and @id == box.id
    and @scan_id == scan.id
    and scan.placement.just_covers(@rect, box.mark.rect)
}

fn of_box(photo: Photo, box: FaceBox) -> BoxView {
  claim result.shows(photo, box)

  scan = photo.scans[box.mark.scan_id]
  BoxView { id: box.id, scan_id: scan.id, rect: scan.placement.to_scan(box.mark.rect) }
}

// Where a merge has put a scan, and how well it fits there. Of the `boxes` that were drawn on it,
// `combined` share a face with another box.
pub data Fit { id: Int, x: Int, y: Int, boxes: Int, combined: Int }
pub Fit is Json

pub fn fit_of(photo: Photo, scan: Scan) -> Fit {
  // A face has at most one box on each scan.
  drawn = photo.faces.filter(face => face.boxes.any(box => box.mark.scan_id == scan.id))
  Fit {
    id: scan.id,
    x: scan.placement.x,
    y: scan.placement.y,
    boxes: drawn.size,
    combined: drawn.count(face => face.boxes.size > 1),
  }
}
