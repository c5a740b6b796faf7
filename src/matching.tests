import ./plain
import ./rects { Short, SmallRect, area_of, rect_of }

// A box in a row of boxes that are all 10 pixels high.
fn mark(scan_id: Int, x: Int, width: geometry.Length = 30) -> Mark {
  Mark { scan_id, rect: Rect { x, y: 0, width, height: 10 } }
}

// The positions of each face's marks.
fn groups(marks: [Mark]) -> List<List<Int>> {
  face_of = match_faces(marks)
  List.filled_by(marks.size, i => Int(i)).group_by(i => face_of[i]).values()
}

test "sharing exactly half is enough, and a pixel less isn't" {
  expect groups([mark(1, 0), mark(2, 10)]) == [[0, 1]]
  expect groups([mark(1, 0), mark(2, 11)]) == [[0], [1]]
}

test "boxes on one scan stay apart, even through a box on another" {
  expect groups([mark(1, 0), mark(1, 0)]) == [[0], [1]]
  expect groups([mark(1, 0), mark(1, 0), mark(2, 0)]) == [[0, 2], [1]]
}

test "a small box inside a large one stays apart" {
  expect groups([mark(1, 0, 100), mark(2, 20, 49)]) == [[0], [1]]
}

test "a chain of overlaps doesn't join its ends" {
  expect groups([mark(1, 0), mark(2, 10), mark(3, 19)]) == [[0], [1, 2]]
}

test "a box goes to its closest match, whichever was drawn first" {
  expect groups([mark(1, 0), mark(2, 8), mark(2, 1)]) == [[0, 2], [1]]
  expect groups([mark(1, 0), mark(2, 1), mark(2, 8)]) == [[0, 1], [2]]
}

expect groups([]).is_empty()

test "the largest boxes can be compared" {
  rect = Rect { x: -1_000_000, y: 1_000_000, width: 1_000_000, height: 1_000_000 }
  expect groups([Mark { scan_id: 1, rect }, Mark { scan_id: 2, rect }]) == [[0, 1]]
}

test "the rule agrees with counting pixels" (box: SmallRect, width: Short, height: Short) {
  (one, own) = (Mark { scan_id: 1, rect: rect_of(box.area()) }, plain.pixels_in(box.area()))
  for area in box.areas_nearby(width, height) {
    pixels = plain.pixels_in(area)
    expect can_combine(one, Mark { scan_id: 2, rect: rect_of(area) })
      == (2 * own.intersection(pixels).size >= own.union(pixels).size)
  }
}

// Boxes this close together often tie, form chains, and could join either of two faces.
type ScanId = Int where 1 <= it <= 4
type Nudge = Int where 0 <= it <= 3
data Crowded { scan_id: ScanId, x: Nudge, is_lower: Bool, is_wider: Bool }
type Crowd = List<Crowded> where it.size <= 8

test "the closest boxes are combined first, as a plain search has it" (crowd: Crowd) {
  marks = crowd.map(box => Mark {
    scan_id: box.scan_id,
    rect: Rect {
      x: box.x,
      y: if box.is_lower { 1 } else { 0 },
      width: if box.is_wider { 7 } else { 6 },
      height: 5,
    },
  })

  patches = marks.map(each => plain.Patch {
    scan: each.scan_id,
    pixels: plain.pixels_in(area_of(each.rect)),
  })

  expect groups(marks) == plain.faces_of(patches)
}

test "of two boxes that match a third equally, the older gets it, whenever the third was drawn" {
  (left, right, third) = (mark(1, 0), mark(1, 12), mark(2, 6))
  expect groups([third, right, left]) == [[0, 1], [2]]
  expect groups([right, third, left]) == [[0, 1], [2]]
  expect groups([right, left, third]) == [[0, 2], [1]]
}
