const scan = Dimensions { width: 100, height: 60 }
const near_top_left = Rect { x: 10, y: 5, width: 30, height: 20 }

fn placed(quarter_turns: QuarterTurns) -> Placement {
  Placement { scan, quarter_turns, x: 1000, y: -2000 }
}

test "a box goes round the corners clockwise" {
  expect placed(0).to_frame(near_top_left) == Rect { x: 1010, y: -1995, width: 30, height: 20 }
  expect placed(1).to_frame(near_top_left) == Rect { x: 1035, y: -1990, width: 20, height: 30 }
  expect placed(2).to_frame(near_top_left) == Rect { x: 1060, y: -1965, width: 30, height: 20 }
  expect placed(3).to_frame(near_top_left) == Rect { x: 1005, y: -1940, width: 20, height: 30 }
}

test "a box comes back as it was" (placement: Placement, x: Offset, y: Offset, size: Dimensions) {
  rect = Rect { x, y, width: size.width, height: size.height }
  expect placement.to_scan(placement.to_frame(rect)) == rect
}

test "a box may touch the edges of its scan, but not cross them" {
  expect scan.holds(Rect { x: 0, y: 0, width: 100, height: 60 })
  expect not scan.holds(Rect { ..near_top_left, x: each(-1, 71, Int.max_value(), Int.min_value()) })
  expect not scan.holds(Rect { ..near_top_left, y: each(-1, 41) })
}
