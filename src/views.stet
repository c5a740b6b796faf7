// What the family is shown of a photo, as JSON.
import json { Json }
import ./catalog { Photo, Scan }
import ./faces { Face, FaceBox }
import ./geometry { Rect }

pub data PhotoView { id: Int, scans: List<PlacedScan>, faces: List<FaceView> }
pub PhotoView is Json

pub data PlacedScan {
  id: Int,
  title: Text,
  width: Int,
  height: Int,
  quarter_turns: Int,
  x: Int,
  y: Int,
}

// `rect` is where the face's first box is in the shared frame.
pub data FaceView { rect: Rect, boxes: List<BoxView>, names: List<NameView>, disputed: Bool }

// `earlier` has the cousins who gave this name, but whose vote goes to a later one.
pub data NameView { name: Text, votes: Int, voters: List<Text>, earlier: List<Text> }

// `rect` is in the scan's own pixels, as it was drawn.
pub data BoxView { id: Int, scan_id: Int, rect: Rect }

// One scan, with every face of its photo that can be seen on it.
pub data ScanView {
  id: Int,
  photo_id: Int,
  title: Text,
  width: Int,
  height: Int,
  faces: List<FaceOnScan>,
}

pub ScanView is Json

// `rect` is in this scan's pixels. If the face is `carried`, that comes from another scan's box,
// whose id is `box_id`, and it may reach past this scan's edge.
pub data FaceOnScan {
  rect: Rect,
  box_id: Int,
  carried: Bool,
  cut_off: Bool,
  names: List<NameView>,
  disputed: Bool,
}

pub fn of_scan(photo: Photo, scan: Scan) -> ScanView {
  ScanView {
    id: scan.id,
    photo_id: photo.id,
    title: scan.title,
    width: scan.placement.scan.width,
    height: scan.placement.scan.height,
    faces: photo.faces.filter_map(face => of_face_on(scan, face)),
  }
}

// Returns none if the face was cropped away.
fn of_face_on(scan: Scan, face: Face) -> FaceOnScan? {
  own = face.boxes.find_where(each => each.mark.scan_id == scan.id)
  visible = face.boxes.find_where(each => scan.placement.shows_part_of(each.mark.rect))
  box = face.boxes[try (own else visible)]
  rect = scan.placement.to_scan(box.mark.rect)
  FaceOnScan {
    rect,
    box_id: box.id,
    carried: box.mark.scan_id != scan.id,
    cut_off: not scan.placement.scan.holds(rect),
    names: of_names(face),
    disputed: face.is_disputed(),
  }
}

pub fn of_photo(photo: Photo) -> PhotoView {
  PhotoView {
    id: photo.id,
    scans: photo.scans.values().map(scan => of_placed_scan(scan)),
    faces: photo.faces.map(face => of_face(photo, face)),
  }
}

fn of_placed_scan(scan: Scan) -> PlacedScan {
  placement = scan.placement
  PlacedScan {
    id: scan.id,
    title: scan.title,
    width: placement.scan.width,
    height: placement.scan.height,
    quarter_turns: placement.quarter_turns,
    x: placement.x,
    y: placement.y,
  }
}

pub fn of_face(photo: Photo, face: Face) -> FaceView {
  FaceView {
    rect: face.boxes[0].mark.rect,
    boxes: face.boxes.map(box => of_box(photo, box)),
    names: of_names(face),
    disputed: face.is_disputed(),
  }
}

// The name with the most votes comes first.
fn of_names(face: Face) -> List<NameView> {
  var names = face.names.values().map(candidate => NameView {
    name: candidate.name,
    votes: candidate.voters.size,
    voters: candidate.voters.keys().sorted(),
    earlier: candidate.earlier.keys().sorted(),
  })

  names.sort_by(each => (-each.votes, each.name[..]))
  names
}

fn of_box(photo: Photo, box: FaceBox) -> BoxView {
  scan = photo.scans[box.mark.scan_id]
  BoxView { id: box.id, scan_id: scan.id, rect: scan.placement.to_scan(box.mark.rect) }
}
