// Helpers that set up the print that most scenes start from. It's 1000 by 800, and has two faces.
import server/scenarios { TestClient }
import ./family { draw, enrolled, enter_scan, stacked }
import ./plain { Area }

pub const rose_area: Area = (300, 200, 100, 120)
pub const walter_area: Area = (600, 220, 90, 110)

// Enters a scan of the whole print, and draws Rose and then Walter on it. Returns the scan's id.
pub fn enter_picnic(cousin: TestClient, name_for_rose: Str = "Rose") -> Int {
  scan = enter_scan(cousin, 1000, 800)
  _ = draw(cousin, scan, rose_area, name_for_rose)
  _ = draw(cousin, scan, walter_area, "Walter")
  scan
}

// Ann has the print as scan 1, with box 1 around Rose and box 2 around Walter. Returns Bo, whose
// scan 2 is of this size and has no boxes yet.
pub fn set_up_scans(width: Int, height: Int) -> TestClient {
  (ann, bo) = (enrolled("Ann"), enrolled("Bo"))
  _ = enter_picnic(ann)
  _ = enter_scan(bo, width, height)
  bo
}

// The ids of the two boxes that `set_up_duplicates` draws around Rose's face.
pub const box_a = 1
pub const box_b = 3

// Enters scan 1 with box A and Walter, and scan 2 with box B, and merges them as photo 1.
pub fn set_up_duplicates(cousin: TestClient, name_of_a: Str, name_of_b: Str? = none) {
  (first, second) = (enter_picnic(cousin, name_of_a), enter_scan(cousin))
  expect draw(cousin, second, rose_area, name_of_b) == box_b
  expect stacked([first, second]) == 1
}
