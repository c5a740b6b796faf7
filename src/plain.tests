// Slow, obvious versions of the geometry and the matching, which work a pixel at a time. They're
// written from README.md and NOTES.md, and call none of the program's code.

// A box's x, y, width and height.
pub type Area = (Int, Int, Int, Int)
pub type Pixels = Set<(Int, Int)>

pub fn pixels_in(area: Area) -> Pixels {
  var pixels = Pixels()
  for x in area.0..area.0 + area.2 {
    for y in area.1..area.1 + area.3 { pixels.add((x, y)) }
  }

  pixels
}

pub fn area_around(pixels: Pixels) -> Area {
  (left, top) = pixels.keys().min() else panic("a box has a pixel")
  (right, bottom) = pixels.keys().max() else panic("a box has a pixel")
  (left, top, right - left + 1, bottom - top + 1)
}

// A scan's own width and height, and how a merge has laid it in the shared frame.
pub data Layout { width: Int, height: Int, turns: Int = 0, scale: Int = 1, x: Int = 0, y: Int = 0 }

pub fn Layout.in_frame(self, on_scan: Area) -> Pixels {
  Set.of(pixels_in(on_scan).keys().flat_map(pixel => {
    var at = pixel, sides = (@width, @height)
    for _ in 0..@turns {
      at = (sides.1 - 1 - at.1, at.0)
      sides = (sides.1, sides.0)
    }

    pixels_in((at.0 * @scale + @x, at.1 * @scale + @y, @scale, @scale)).keys()
  }))
}

pub fn Layout.on_scan(self, in_frame: Pixels) -> Area {
  area_around(Set.of(in_frame.keys().map(pixel => {
    var at = ((pixel.0 - @x).floor_div(@scale), (pixel.1 - @y).floor_div(@scale))
    var sides = if @turns % 2 == 0 { (@width, @height) } else { (@height, @width) }
    for _ in 0..@turns {
      at = (at.1, sides.0 - 1 - at.0)
      sides = (sides.1, sides.0)
    }

    at
  })))
}

// The pixels of the shared frame that the scan has.
pub fn Layout.covered(self) -> Pixels { @in_frame((0, 0, @width, @height)) }

// Moves the scan until the average of a box's pixels is on that of `target`'s, rounding down.
pub fn Layout.lined_up(self, on_scan: Area, target: Pixels) -> Layout {
  (from, to) = (@in_frame(on_scan).keys(), target.keys())
  across = to.sum(pixel => pixel.0) * from.size - from.sum(pixel => pixel.0) * to.size
  down = to.sum(pixel => pixel.1) * from.size - from.sum(pixel => pixel.1) * to.size
  pairs = from.size * to.size
  Layout { ..self, x: @x + across.floor_div(pairs), y: @y + down.floor_div(pairs) }
}

// `pixels` are in the shared frame.
pub data Patch { scan: Int, pixels: Pixels }

// The part of their pixels that two boxes share, in millionths.
fn closeness(a: Patch, b: Patch) -> Int {
  a.pixels.intersection(b.pixels).size * 1_000_000 / a.pixels.union(b.pixels).size
}

fn fit(a: Patch, b: Patch) -> Bool { a.scan != b.scan and closeness(a, b) >= 500_000 }

pub fn on_same_spot(a: Pixels, b: Pixels) -> Bool {
  smaller = if a.size < b.size { a } else { b }
  3 * a.intersection(b).size >= 2 * smaller.size
}

// Returns the positions of each face's boxes, given the boxes from oldest to newest. It keeps
// joining the faces of the two closest boxes, among those whose faces can still be joined.
pub fn faces_of(boxes: [Patch]) -> List<List<Int>> {
  positions = List.filled_by(boxes.size, at => Int(at))
  var face_of = copy positions
  loop {
    var choices = List<(Int, Int, Int)>()
    for newer in positions {
      for older in 0..newer {
        both =
          positions.filter(at => face_of[at] == face_of[older] or face_of[at] == face_of[newer])
        if face_of[older] != face_of[newer]
            and both.all(i => both.all(j => i == j or fit(boxes[i], boxes[j]))) {
          choices.push((-closeness(boxes[older], boxes[newer]), newer, older))
        }
      }
    }

    (_, newer, older) = choices.min() else return positions.group_by(at => face_of[at]).values()
    face_of = face_of.map(face => if face == face_of[newer] { face_of[older] } else { face })
  }
}
