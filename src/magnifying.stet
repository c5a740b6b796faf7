// Proves that multiplying every scale and offset of a layout by one number changes nothing but the
// frame's resolution. Each box is multiplied in the frame, its scans show it just as before, and
// any two boxes compare just as before. catalog.tests tries the same of whole photos.
import ./arithmetic { factor_cancels, keeps_order, multiplies_overlap }
import ./geometry { Placement, Rect, Scale, exact_shared_area }
import ./matching { Mark, closeness, may_combine }
import ./spots { are_on_same_spot }

// Whether `large` is `small` in a frame whose pixels are `factor` times as fine.
spec fn is_magnified(small: Rect, large: Rect, factor: Int) -> Bool {
  factor >= 1
    and (large.x, large.y) == (small.x * factor, small.y * factor)
    and (large.width, large.height) == (small.width * factor, small.height * factor)
}

// If a scan's scale and offset are multiplied, so are its boxes in the frame. Given a box that's
// multiplied too, the scan shows it just as before.
pub proof fn magnifying_changes_no_scan(
  before: Placement,
  after: Placement,
  factor: Scale,
  on_scan: Rect,
  small: Rect,
  large: Rect,
) {
  require after.scan == before.scan and after.quarter_turns == before.quarter_turns
  require after.scale == before.scale * factor
  require after.x == before.x * factor and after.y == before.y * factor
  claim if before.puts_at(on_scan, small) and after.puts_at(on_scan, large) {
    is_magnified(small, large, factor)
  }

  claim if is_magnified(small, large, factor) {
    after.just_covers(on_scan, large) == before.just_covers(on_scan, small)
  }

  claim if is_magnified(small, large, factor) { after.reaches(large) == before.reaches(small) }

  if is_magnified(small, large, factor) {
    (left, top, right, bottom) = before.edges_of(on_scan)
    prove after.edges_of(on_scan) == (left * factor, top * factor, right * factor, bottom * factor)
    keeps_order(small.x - left, before.scale, factor)
    keeps_order(small.y - top, before.scale, factor)
    keeps_order(right - (small.x + small.width), before.scale, factor)
    keeps_order(bottom - (small.y + small.height), before.scale, factor)

    prove every x: Int, y: Int { after.lands_on(x, y, large) == before.lands_on(x, y, small) }
  }
}

// These are all that matching and rivals ask of where two boxes are, so the frame's resolution
// doesn't matter to them.
pub proof fn magnifying_changes_no_pair(
  a: Mark,
  b: Mark,
  large_a: Rect,
  large_b: Rect,
  factor: Int,
) {
  require is_magnified(a.rect, large_a, factor)
  require is_magnified(b.rect, large_b, factor)
  claim may_combine(Mark { ..a, rect: large_a }, Mark { ..b, rect: large_b }) == may_combine(a, b)
  claim are_on_same_spot(large_a, large_b) == are_on_same_spot(a.rect, b.rect)
  claim closeness(large_a, large_b) == closeness(a.rect, b.rect)

  magnifying_shared_area(a.rect, b.rect, large_a, large_b, factor)
  (shared, square) = (exact_shared_area(a.rect, b.rect), factor * factor)
  (area_a, area_b) = (a.rect.width * a.rect.height, b.rect.width * b.rect.height)
  prove large_a.width * large_a.height == area_a * square
  prove large_b.width * large_b.height == area_b * square

  // Every area grows by the same square, and either box may be the smaller.
  keeps_order(3 * shared, area_a + area_b, square)
  keeps_order(3 * shared, 2 * area_a, square)
  keeps_order(3 * shared, 2 * area_b, square)
  factor_cancels(shared * 1_000_000, area_a + area_b - shared, square)
}

pub proof fn magnifying_shared_area(a: Rect, b: Rect, large_a: Rect, large_b: Rect, factor: Int) {
  require is_magnified(a, large_a, factor) and is_magnified(b, large_b, factor)
  claim exact_shared_area(large_a, large_b) == exact_shared_area(a, b) * (factor * factor)

  multiplies_overlap(a.x, a.x + a.width, b.x, b.x + b.width, factor)
  multiplies_overlap(a.y, a.y + a.height, b.y, b.y + b.height, factor)
}
