import ./geometry { Dimensions, QuarterTurns }
import ./views { FaceView }

type Small = Int where 1 <= it <= 3
type Nudge = Int where -2 <= it <= 2
type Inset = Int where 0 <= it <= 1

// A scan of a print that's 12 by 12 in the frame.
data Laid { quarter_turns: QuarterTurns, scale: Small, x: Nudge, y: Nudge }

// A box is most of its scan, so that many are only just combined, or only just left apart.
data Drawn { scan_id: Small, left: Inset, top: Inset, cut: Nudge, name: Small? }

type Crowd = List<Drawn> where it.size <= 8

// This takes the scales up to 999.
type Factor = Int where 2 <= it <= 333

fn photo_of(layout: [Laid], crowd: Crowd, factor: Int) -> Photo {
  scans = List.filled_by(layout.size, at => {
    Laid { quarter_turns, scale, x, y } = layout[at]
    placement = Placement {
      scan: Dimensions { width: 12 / scale, height: 12 / scale },
      quarter_turns,
      scale: scale * factor,
      x: x * factor,
      y: y * factor,
    }

    Scan { id: at + 1, photo_id: 1, cousin_id: 1, title: "", placement }
  })

  var boxes = List<BoxRow>(), tags = List<TagRow>()
  for id, Drawn { scan_id, left, top, cut, name } in crowd {
    side = scans[scan_id - 1].placement.scan.width
    (width, height) = (side - left - max(cut, 0), side - top - max(-cut, 0))
    boxes.push(BoxRow { id, scan_id, rect: Rect { x: left, y: top, width, height } })
    if name is some(n) {
      tags.push(TagRow { box_id: id, tag: Tag { id, cousin: "{id % 2}", name: "{n}", key: "{n}" } })
    }
  }

  assemble(Saved { id: 1, scans, boxes, tags })
}

fn magnified(face: FaceView, factor: Int) -> FaceView {
  Rect { x, y, width, height } = face.rect
  rect = Rect { x: x * factor, y: y * factor, width: width * factor, height: height * factor }
  FaceView { ..face, rect }
}

test "multiplying every scale and offset changes only where the faces are in the frame" (
  layout: [Laid; 3],
  crowd: Crowd,
  factor: Factor,
) {
  (before, after) = (photo_of(layout, crowd, 1), photo_of(layout, crowd, factor))
  expect views.of_photo(after).faces
    == views.of_photo(before).faces.map(face => magnified(face, factor))
  for id in 1..=3 {
    expect views.of_scan(after, after.scans[id]) == views.of_scan(before, before.scans[id])
  }
}
