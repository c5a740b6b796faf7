// Limits on what's stored, which are meant to be well above what a family needs.
import error
import server/db { Tx }
import server/row
import ./access { Cousin }
import ./catalog

const max_scans_per_cousin = 20_000

// Every read of a photo compares each pair of its boxes, so this also limits that work.
pub const max_boxes_per_photo = 2000
pub const max_tags_per_photo = 20_000

// Call this after adding a scan. Its failure rolls that back.
pub fn check_cousin(edit tx: Tx, cousin: Cousin) {
  scans = row.required(tx.one<Int>("select count(*) from {access.own_scans(cousin)}"))
  if scans > max_scans_per_cousin {
    fail error.conflict("a cousin may enter at most 20,000 scans", code: "over_quota")
  }
}

// Call this after adding anything to a photo. Its failure rolls that back.
pub fn check_photo(edit tx: Tx, photo_id: Int) {
  boxes = row.required(tx.one<Int>("select count(*) from {catalog.boxes_of(photo_id)}"))
  if boxes > max_boxes_per_photo {
    fail error.conflict("a photo may have at most 2,000 boxes", code: "over_quota")
  }

  tags = row.required(tx.one<Int>("select count(*) from {catalog.tags_of(photo_id)}"))
  if tags > max_tags_per_photo {
    fail error.conflict("a photo may have at most 20,000 name tags", code: "over_quota")
  }
}
