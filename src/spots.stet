// Decides whether two boxes are on the same spot. Boxes that aren't combined may still be around
// one face, and rivals.stet marks such faces if their names differ.
import ./geometry { Rect }
import ./matching { Mark }

// The rule: they share at least two thirds of the smaller one's pixels, whichever scans they're on.
pub spec fn are_on_same_spot(a: Rect, b: Rect) -> Bool {
  3 * geometry.exact_shared_area(a, b) >= 2 * min(a.width * a.height, b.width * b.height)
}

pub fn share_a_spot(a: Rect, b: Rect) -> Bool {
  claim result == are_on_same_spot(a, b)

  3 * a.shared_area(b) >= 2 * min(a.area(), b.area())
}

// The harm that this rule has to prevent: a second box around a face goes unnoticed, because it's
// on the same scan, or is cropped or tighter. Nor may it take in people who don't even touch.
pub proof fn one_face_is_one_spot(a: Mark, b: Mark) {
  claim if matching.may_combine(a, b) { are_on_same_spot(a.rect, b.rect) }
  claim if a.rect.has_pixel(b.rect.x, b.rect.y)
      and a.rect.has_pixel(b.rect.x + b.rect.width - 1, b.rect.y + b.rect.height - 1) {
    are_on_same_spot(a.rect, b.rect) and are_on_same_spot(b.rect, a.rect)
  }

  claim if are_on_same_spot(a.rect, b.rect) {
    (x, y) = (max(a.rect.x, b.rect.x), max(a.rect.y, b.rect.y))
    a.rect.has_pixel(x, y) and b.rect.has_pixel(x, y)
  }
}
