import ./plain
import ./rects { Short, SmallRect, area_of, rect_of }

const scan = Dimensions { width: 100, height: 60 }
const near_top_left = Rect { x: 10, y: 5, width: 30, height: 20 }

fn placed(quarter_turns: QuarterTurns, scale: Scale = 1) -> Placement {
  Placement { scan, quarter_turns, scale, x: 1000, y: -2000 }
}

test "a box goes round the corners clockwise" {
  expect placed(0).to_frame(near_top_left) == Rect { x: 1010, y: -1995, width: 30, height: 20 }
  expect placed(1).to_frame(near_top_left) == Rect { x: 1035, y: -1990, width: 20, height: 30 }
  expect placed(2).to_frame(near_top_left) == Rect { x: 1060, y: -1965, width: 30, height: 20 }
  expect placed(3).to_frame(near_top_left) == Rect { x: 1005, y: -1940, width: 20, height: 30 }
}

test "a scale multiplies a turned box, but not its scan's offset" {
  expect placed(1, 3).to_frame(near_top_left) == Rect { x: 1105, y: -1970, width: 60, height: 90 }
}

test "a box comes back as it was" (placement: Placement, x: Offset, y: Offset, size: Dimensions) {
  rect = Rect { x, y, width: size.width, height: size.height }
  unscaled = Placement { ..placement, scale: 1 }
  expect unscaled.to_scan(unscaled.to_frame(rect)) == rect
  if size.fits_at(placement.scale) { expect placement.to_scan(placement.to_frame(rect)) == rect }
}

test "the largest box can be carried to the coarsest scan" {
  rect = Rect { x: 1001, y: -2001, width: 1_000_000, height: 1_000_000 }
  expect placed(0, 1000).to_scan(rect) == Rect { x: 0, y: -1, width: 1001, height: 1001 }
}

test "moving a box agrees with moving its pixels" (
  laid: SmallRect,
  turns: QuarterTurns,
  scale: Short,
  box: SmallRect,
) {
  SmallRect { x, y, width, height } = laid
  placement = Placement { scan: Dimensions { width, height }, quarter_turns: turns, scale, x, y }
  layout = plain.Layout { width, height, turns, scale, x, y }
  rect = rect_of(box.area())
  pixels = plain.pixels_in(box.area())

  expect plain.pixels_in(area_of(placement.to_frame(rect))) == layout.in_frame(box.area())
  expect area_of(placement.to_scan(rect)) == layout.on_scan(pixels)
  expect placement.shows_part_of(rect) == layout.covered().has_any(pixels)
}

test "a box may touch the edges of its scan, but not cross them" {
  expect scan.holds(Rect { x: 0, y: 0, width: 100, height: 60 })
  expect not scan.holds(Rect { ..near_top_left, x: each(-1, 71, Int.max_value(), Int.min_value()) })
  expect not scan.holds(Rect { ..near_top_left, y: each(-1, 41) })
}
