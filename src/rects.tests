// Helpers that go between the program's rectangles and the tests' plain ones.
import ./geometry { Rect }
import ./plain { Area }

pub fn area_of(rect: Rect) -> Area { (rect.x, rect.y, rect.width, rect.height) }

pub fn rect_of(area: Area) -> Rect { Rect { x: area.0, y: area.1, width: area.2, height: area.3 } }
