// Rectangles of pixels, and moving them between a scan and its photo's shared frame. In both, x
// runs right and y runs down.
import json { Json }
import sql { Row }

// These limits are far beyond any real scan, and keep every product well inside an Int.
pub type Length = Int where 1 <= it <= 1_000_000
pub type Offset = Int where -1_000_000 <= it <= 1_000_000
pub type QuarterTurns = Int where 0 <= it <= 3

pub data Dimensions { width: Length, height: Length }
pub Dimensions is Row

spec fn Dimensions.has_pixel(self, x: Int, y: Int) -> Bool { 0 <= x < @width and 0 <= y < @height }

// Covers the pixels from (x, y) up to, but not including, (x + width, y + height).
pub data Rect { x: Int, y: Int, width: Length, height: Length }
pub Rect is Json
pub Rect is Row

pub spec fn Rect.has_pixel(self, x: Int, y: Int) -> Bool {
  @x <= x < @x + @width and @y <= y < @y + @height
}

// How a scan lies in the shared frame. It's turned clockwise, and then the top left corner of the
// turned scan is put at (x, y).
pub data Placement { scan: Dimensions, quarter_turns: QuarterTurns, x: Offset, y: Offset }
pub Placement is Row

// Where one pixel of a scan goes, a quarter turn at a time. Each turn makes the bottom row the left
// column, and swaps the scan's sides.
spec fn turn_pixel(x: Int, y: Int, width: Int, height: Int, turns: Int) -> (Int, Int) {
  if turns <= 0 { (x, y) } else { turn_pixel(height - 1 - y, x, height, width, turns - 1) }
}

// Whether the two rectangles have the same sides, and cover the same pixels of the print.
pub spec fn Placement.puts_at(self, on_scan: Rect, in_frame: Rect) -> Bool {
  (width, height) = (on_scan.width, on_scan.height)
  sides = if @quarter_turns % 2 == 0 { (width, height) } else { (height, width) }
  (in_frame.width, in_frame.height) == sides and every x: Int, y: Int {
    (turned_x, turned_y) = turn_pixel(x, y, @scan.width, @scan.height, @quarter_turns)
    in_frame.has_pixel(turned_x + @x, turned_y + @y) == on_scan.has_pixel(x, y)
  }
}

pub fn Placement.to_frame(self, rect: Rect) -> Rect {
  claim @puts_at(rect, result)

  turned = turn(rect, @scan, @quarter_turns)
  Rect { ..turned, x: turned.x + @x, y: turned.y + @y }
}

// The result lies partly or wholly off the scan, if `rect` is in a part that was cropped away.
pub fn Placement.to_scan(self, rect: Rect) -> Rect {
  claim @puts_at(result, rect)

  unshifted = Rect { ..rect, x: rect.x - @x, y: rect.y - @y }
  turn(unshifted, @turned_dimensions(), (4 - @quarter_turns) % 4)
}

// Whether some pixel of the scan lands in `rect`, which is in the frame.
pub spec fn Placement.reaches(self, rect: Rect) -> Bool {
  any x in 0..@scan.width {
    any y in 0..@scan.height {
      (turned_x, turned_y) = turn_pixel(x, y, @scan.width, @scan.height, @quarter_turns)
      rect.has_pixel(turned_x + @x, turned_y + @y)
    }
  }
}

pub fn Placement.shows_part_of(self, rect: Rect) -> Bool {
  claim result == @reaches(rect)

  on_scan = @to_scan(rect)

  // If any of its pixels is on the scan, then so is this one.
  spec x = max(0, on_scan.x)
  spec y = max(0, on_scan.y)
  prove if on_scan.has_pixel(x, y) and @scan.has_pixel(x, y) { @reaches(rect) }

  on_scan.shared_area(Rect { x: 0, y: 0, width: @scan.width, height: @scan.height }) > 0
}

fn Placement.turned_dimensions(self) -> Dimensions {
  if @quarter_turns % 2 == 0 { return @scan }
  Dimensions { width: @scan.height, height: @scan.width }
}

// Where `rect` is once the picture that it's on has been turned clockwise.
fn turn(rect: Rect, picture: Dimensions, quarter_turns: QuarterTurns) -> Rect {
  Rect { x, y, width, height } = rect
  from_right = picture.width - x - width
  from_bottom = picture.height - y - height
  match quarter_turns {
    0 => rect
    1 => Rect { x: from_bottom, y: x, width: height, height: width }
    2 => Rect { x: from_right, y: from_bottom, width, height }
    else => Rect { x: y, y: from_right, width: height, height: width }
  }
}

pub proof fn round_trip_is_exact(placement: Placement, rect: Rect) {
  claim placement.to_scan(placement.to_frame(rect)) == rect
  claim placement.to_frame(placement.to_scan(rect)) == rect
}

// So `puts_at` leaves no room for a box to be a pixel off.
pub proof fn same_pixels_same_rect(placement: Placement, a: Rect, b: Rect, in_frame: Rect) {
  require placement.puts_at(a, in_frame) and placement.puts_at(b, in_frame)
  claim a == b

  prove b.has_pixel(a.x, a.y) and a.has_pixel(b.x, b.y)
}

// Nor for a box on its scan to be in two places in the frame.
pub proof fn one_place_in_frame(placement: Placement, on_scan: Rect, a: Rect, b: Rect) {
  require placement.scan.holds(on_scan)
  require placement.puts_at(on_scan, a) and placement.puts_at(on_scan, b)
  claim a == b

  // Both have the same sides, and two opposite corners of the box.
  Placement { scan, quarter_turns, x, y } = placement
  (right, bottom) = (on_scan.x + on_scan.width - 1, on_scan.y + on_scan.height - 1)
  first = turn_pixel(on_scan.x, on_scan.y, scan.width, scan.height, quarter_turns)
  last = turn_pixel(right, bottom, scan.width, scan.height, quarter_turns)
  prove a.has_pixel(first.0 + x, first.1 + y) and b.has_pixel(first.0 + x, first.1 + y)
  prove a.has_pixel(last.0 + x, last.1 + y) and b.has_pixel(last.0 + x, last.1 + y)
}

// Whether all of `rect` is on a scan of this size.
pub fn Dimensions.holds(self, rect: Rect) -> Bool {
  claim result
    == (@has_pixel(rect.x, rect.y)
      and @has_pixel(rect.x + rect.width - 1, rect.y + rect.height - 1))

  0 <= rect.x <= @width - rect.width and 0 <= rect.y <= @height - rect.height
}

// The lemma above only covers calls that return. For a box on its scan, they always do.
pub fn comes_back(placement: Placement, rect: Rect) -> Bool {
  require placement.scan.holds(rect)
  claim never panics
  claim result

  placement.to_scan(placement.to_frame(rect)) == rect
}

// How many pixels two rectangles have in common.
pub spec fn exact_shared_area(a: Rect, b: Rect) -> Int {
  columns = max(0, min(a.x + a.width, b.x + b.width) - max(a.x, b.x))
  rows = max(0, min(a.y + a.height, b.y + b.height) - max(a.y, b.y))
  columns * rows
}

pub fn Rect.shared_area(self, other: Rect) -> Int {
  claim result == exact_shared_area(self, other)

  columns = min(@right(), other.right()) - max(@x, other.x)
  rows = min(@bottom(), other.bottom()) - max(@y, other.y)
  max(0, columns) * max(0, rows)
}

pub fn Rect.area(self) -> Int { @width * @height }

fn Rect.right(self) -> Int { @x + @width }
fn Rect.bottom(self) -> Int { @y + @height }
