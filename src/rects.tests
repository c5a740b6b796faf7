// Helpers that generate rectangles, and go between the program's and the tests' plain ones.
import ./geometry { Rect }
import ./plain { Area }

pub fn area_of(rect: Rect) -> Area { (rect.x, rect.y, rect.width, rect.height) }

pub fn rect_of(area: Area) -> Rect { Rect { x: area.0, y: area.1, width: area.2, height: area.3 } }

type Near = Int where -6 <= it <= 6
pub type Short = Int where 1 <= it <= 5

// For generating rectangles whose pixels can be counted one by one.
pub data SmallRect { x: Near, y: Near, width: Short, height: Short }

pub fn SmallRect.area(self) -> Area { (@x, @y, @width, @height) }

// An area of this size in each place within 6 pixels, so that every way to overlap is tried.
pub fn SmallRect.areas_nearby(self, width: Short, height: Short) -> List<Area> {
  var areas = List<Area>()
  for x in @x - 6..=@x + 6 {
    for y in @y - 6..=@y + 6 { areas.push((x, y, width, height)) }
  }

  areas
}
