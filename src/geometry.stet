// Rectangles of pixels, and moving them between a scan and its photo's shared frame. In both, x
// runs right and y runs down. round_trip.stet and magnifying.stet prove what follows from the
// claims here.
import json { Json }
import sql { Row }

// These limits are far beyond any real scan, and keep every product well inside an Int.
pub type Length = Int where 1 <= it <= 1_000_000
pub type Offset = Int where -1_000_000 <= it <= 1_000_000
pub type QuarterTurns = Int where 0 <= it <= 3
pub type Scale = Int where 1 <= it <= 1000

// ## Rectangles

// Covers the pixels from (x, y) up to, but not including, (x + width, y + height).
pub data Rect { x: Int, y: Int, width: Length, height: Length }
pub Rect is Json
pub Rect is Row

pub fn Rect.area(self) -> Int { @width * @height }

fn Rect.right(self) -> Int { @x + @width }
fn Rect.bottom(self) -> Int { @y + @height }

pub fn Rect.shared_area(self, other: Rect) -> Int {
  claim result == exact_shared_area(self, other)

  columns = min(@right(), other.right()) - max(@x, other.x)
  rows = min(@bottom(), other.bottom()) - max(@y, other.y)
  max(0, columns) * max(0, rows)
}

// ## Scans, and where they lie

pub data Dimensions { width: Length, height: Length }
pub Dimensions is Row

pub fn Dimensions.fits_at(self, scale: Scale) -> Bool {
  @width * scale <= 1_000_000 and @height * scale <= 1_000_000
}

// Whether all of `rect` is on a scan of this size.
pub fn Dimensions.holds(self, rect: Rect) -> Bool {
  claim result
    == (@has_pixel(rect.x, rect.y)
      and @has_pixel(rect.x + rect.width - 1, rect.y + rect.height - 1))

  0 <= rect.x <= @width - rect.width and 0 <= rect.y <= @height - rect.height
}

// How a scan lies in the shared frame. It's turned clockwise, each of its pixels becomes a square
// of `scale` by `scale`, and then its top left corner is put at (x, y).
pub data Placement {
  scan: Dimensions,
  quarter_turns: QuarterTurns,
  scale: Scale,
  x: Offset,
  y: Offset,
} where scan.fits_at(scale)

pub Placement is Row

// `rect` can't be larger than the scan.
pub fn Placement.to_frame(self, rect: Rect) -> Rect {
  claim @puts_at(rect, result)

  Rect { x, y, width, height } = turn(rect, @scan, @quarter_turns)
  Rect { x: x * @scale + @x, y: y * @scale + @y, width: width * @scale, height: height * @scale }
}

// The smallest rectangle of the scan's whole pixels that covers `rect`. It lies partly or wholly
// off the scan, if `rect` is in a part that was cropped away.
pub fn Placement.to_scan(self, rect: Rect) -> Rect {
  claim @just_covers(result, rect)

  (x, width) = whole_pixels(rect.x - @x, rect.width, @scale)
  (y, height) = whole_pixels(rect.y - @y, rect.height, @scale)
  turn(Rect { x, y, width, height }, @turned_dimensions(), (4 - @quarter_turns) % 4)
}

// The first of a scan's columns or rows that a run of the frame's touches, and how many it touches.
fn whole_pixels(start: Int, length: Length, scale: Scale) -> (Int, Length) {
  claim 0 <= start - result.0 * scale < scale
  claim 0 <= (result.0 + result.1) * scale - (start + length) < scale

  first = start.floor_div(scale)
  (first, (start + length).ceil_div(scale) - first)
}

pub fn Placement.shows_part_of(self, rect: Rect) -> Bool {
  claim result == @reaches(rect)

  on_scan = @to_scan(rect)

  // If any of its pixels is on the scan, then so is this one.
  spec x = max(0, on_scan.x)
  spec y = max(0, on_scan.y)
  prove if on_scan.has_pixel(x, y) and @scan.has_pixel(x, y) { @reaches(rect) }

  on_scan.shared_area(Rect { x: 0, y: 0, width: @scan.width, height: @scan.height }) > 0
}

// Moves the scan until `rect`, which is on it, is centered on `target`, which is in the frame.
// Returns none if that takes too large an offset.
pub fn Placement.lined_up(self, rect: Rect, target: Rect) -> Placement? {
  claim if result is some(moved) {
    moved == Placement { ..self, x: moved.x, y: moved.y } and moved.centers(rect, target)
  }

  claim if result is none {
    every x: Offset, y: Offset { not Placement { ..self, x, y }.centers(rect, target) }
  }

  now = @to_frame(rect)
  x = try Offset.of(@x + target.x - now.x + (target.width - now.width).floor_div(2))
  y = try Offset.of(@y + target.y - now.y + (target.height - now.height).floor_div(2))
  Placement { ..self, x, y }
}

fn Placement.turned_dimensions(self) -> Dimensions {
  if @quarter_turns % 2 == 0 { return @scan }
  Dimensions { width: @scan.height, height: @scan.width }
}

// Where `rect` is once the picture that it's on has been turned clockwise.
fn turn(rect: Rect, picture: Dimensions, quarter_turns: QuarterTurns) -> Rect {
  Rect { x, y, width, height } = rect
  from_right = picture.width - x - width
  from_bottom = picture.height - y - height
  match quarter_turns {
    0 => rect
    1 => Rect { x: from_bottom, y: x, width: height, height: width }
    2 => Rect { x: from_right, y: from_bottom, width, height }
    else => Rect { x: y, y: from_right, width: height, height: width }
  }
}

// ## The terms that the claims use
// These never run. They say what the code above should do, and share none of it.

pub spec fn Rect.has_pixel(self, x: Int, y: Int) -> Bool {
  @x <= x < @x + @width and @y <= y < @y + @height
}

spec fn Dimensions.has_pixel(self, x: Int, y: Int) -> Bool { 0 <= x < @width and 0 <= y < @height }

// How many pixels two rectangles have in common.
pub spec fn exact_shared_area(a: Rect, b: Rect) -> Int {
  columns = max(0, min(a.x + a.width, b.x + b.width) - max(a.x, b.x))
  rows = max(0, min(a.y + a.height, b.y + b.height) - max(a.y, b.y))
  columns * rows
}

// Where one pixel of a scan goes, a quarter turn at a time. Each turn makes the bottom row the left
// column, and swaps the scan's sides.
spec fn turn_pixel(x: Int, y: Int, width: Int, height: Int, turns: Int) -> (Int, Int) {
  if turns <= 0 { (x, y) } else { turn_pixel(height - 1 - y, x, height, width, turns - 1) }
}

// Whether the square that a pixel of the scan becomes shares a pixel of the frame with `rect`.
pub spec fn Placement.lands_on(self, x: Int, y: Int, rect: Rect) -> Bool {
  (turned_x, turned_y) = turn_pixel(x, y, @scan.width, @scan.height, @quarter_turns)
  (left, top) = (turned_x * @scale + @x, turned_y * @scale + @y)
  rect.x - @scale < left < rect.x + rect.width and rect.y - @scale < top < rect.y + rect.height
}

// Whether some pixel of the scan lands on `rect`, which is in the frame.
pub spec fn Placement.reaches(self, rect: Rect) -> Bool {
  any x in 0..@scan.width {
    any y in 0..@scan.height { @lands_on(x, y, rect) }
  }
}

// The left, top, right and bottom edges in the frame of a rectangle of the scan's pixels.
pub spec fn Placement.edges_of(self, rect: Rect) -> (Int, Int, Int, Int) {
  (right, bottom) = (rect.x + rect.width - 1, rect.y + rect.height - 1)
  first = turn_pixel(rect.x, rect.y, @scan.width, @scan.height, @quarter_turns)
  last = turn_pixel(right, bottom, @scan.width, @scan.height, @quarter_turns)
  (
    min(first.0, last.0) * @scale + @x,
    min(first.1, last.1) * @scale + @y,
    (max(first.0, last.0) + 1) * @scale + @x,
    (max(first.1, last.1) + 1) * @scale + @y,
  )
}

// Whether the two rectangles are exactly the same part of the print.
pub spec fn Placement.puts_at(self, on_scan: Rect, in_frame: Rect) -> Bool {
  Rect { x, y, width, height } = in_frame
  @edges_of(on_scan) == (x, y, x + width, y + height)
}

// Whether `on_scan` covers all of `in_frame`, with no row or column to spare.
pub spec fn Placement.just_covers(self, on_scan: Rect, in_frame: Rect) -> Bool {
  Rect { x, y, width, height } = in_frame
  (left, top, right, bottom) = @edges_of(on_scan)
  0 <= x - left < @scale
    and 0 <= y - top < @scale
    and 0 <= right - (x + width) < @scale
    and 0 <= bottom - (y + height) < @scale
}

// Whether `rect`'s center lands on `target`'s, or else half a pixel to the left of it or above it.
spec fn Placement.centers(self, rect: Rect, target: Rect) -> Bool {
  (left, top, right, bottom) = @edges_of(rect)
  0 <= (2 * target.x + target.width) - (left + right) <= 1
    and 0 <= (2 * target.y + target.height) - (top + bottom) <= 1
}
