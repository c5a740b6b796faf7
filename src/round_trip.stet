// Proves that a box keeps its pixels as it's moved to the shared frame and back, and that the terms
// which geometry.stet's claims use leave no room for it to stray.
import ./geometry { Placement, Rect }

pub proof fn round_trip_is_exact(placement: Placement, rect: Rect) {
  claim if placement.to_frame(rect) returns in_frame {
    if placement.to_scan(in_frame) returns back { back == rect }
  } by {
    if placement.to_frame(rect) returns in_frame {
      if placement.to_scan(in_frame) returns back {
        same_pixels_same_rect(placement, back, rect, in_frame)
      }
    }
  }

  // A scaled scan can't show all that the frame can.
  claim if placement.scale == 1 {
    if placement.to_scan(rect) returns on_scan {
      if placement.to_frame(on_scan) returns back { back == rect }
    }
  }
}

// `round_trip_is_exact` only covers calls that return. For a box on its scan, they always do.
pub fn comes_back(placement: Placement, rect: Rect) -> Bool {
  require placement.scan.holds(rect)
  claim never panics
  claim result

  placement.to_scan(placement.to_frame(rect)) == rect
}

// The harm that rounding has to avoid: a carried face loses a pixel, or gains one that isn't its
// own.
pub proof fn covers_just_its_pixels(
  placement: Placement,
  on_scan: Rect,
  in_frame: Rect,
  x: Int,
  y: Int,
) {
  require placement.just_covers(on_scan, in_frame)
  claim on_scan.has_pixel(x, y) == placement.lands_on(x, y, in_frame)
}

// A box that's moved to the frame has the same pixels, and is only turned and scaled.
pub proof fn moved_box_is_the_same(placement: Placement, on_scan: Rect, in_frame: Rect) {
  require placement.puts_at(on_scan, in_frame)
  claim placement.just_covers(on_scan, in_frame)

  spec sides = (on_scan.width * placement.scale, on_scan.height * placement.scale)
  claim (in_frame.width, in_frame.height)
    == if placement.quarter_turns % 2 == 0 { sides } else { (sides.1, sides.0) }
}

// So `just_covers` leaves no room for a box to be a pixel off.
pub proof fn same_pixels_same_rect(placement: Placement, a: Rect, b: Rect, in_frame: Rect) {
  require placement.just_covers(a, in_frame) and placement.just_covers(b, in_frame)
  claim a == b
}

// Nor does `puts_at` for a box on its scan to be in two places in the frame.
pub proof fn one_place_in_frame(placement: Placement, on_scan: Rect, a: Rect, b: Rect) {
  require placement.scan.holds(on_scan)
  require placement.puts_at(on_scan, a) and placement.puts_at(on_scan, b)
  claim a == b
}
